// Build lists whose rows disagree.
import server/scenarios
import /src/main { refusal, run_on }

test "a circuit that's named twice in a circuit list is refused" with scenarios {
  measured = """
    time,position,1mA
    0,REF,0.660000
    1,A1,0.660000
    2,A2,0.660010
    3,A3,0.660500
    4,A4,0.660900
    5,REF,0.660000
    """

  list = """
    circuit,kind,sets,tolerance_uv
    VCO,pair,2,50
    Filter,quartet,0,250
    vco,pair,1,500
    """

  message = "the list already has a circuit named \"vco\""
  expect run_on(measured, list) == refusal("build", 4, message)
}

test "a circuit that's named twice in one instrument is refused" with scenarios {
  measured = """
    time,position,10uA,1mA
    0,REF,0.541200,0.660960
    10,A1,0.541200,0.660960
    20,A2,0.541210,0.660970
    30,REF,0.541200,0.660960
    """

  list = """
    instrument,units,circuit,kind,sets,tolerance_uv
    Voice,2,VCO,pair,1,50
    Lead,1,VCO,pair,1,50
    Voice,2,Filter,quartet,1,250
    Voice,2,vco,pair,1,100
    """

  message = "\"Voice\" already has a circuit named \"vco\""
  expect run_on(measured, list) == refusal("build", 5, message)
}

test "units unlike the instrument's first row are refused" with scenarios {
  measured = """
    time,position,10uA,1mA
    0,REF,0.541200,0.660960
    10,A1,0.541200,0.660960
    20,A2,0.541210,0.660970
    30,REF,0.541200,0.660960
    """

  list = """
    instrument,units,circuit,kind,sets,tolerance_uv
    Voice,2,VCO,pair,1,50
    Fuzz,3,Input,pair,1,500
    voice,3,Filter,quartet,1,250
    """

  message = "\"voice\" has 3 units here, but 2 in its first row"
  expect run_on(measured, list) == refusal("build", 4, message)
}
