// Positions that may be the reference, or another part.
import server/scenarios { CommandResult }
import /src/main { one_pair, refusal, run_on }

test "the reference isn't picked for a circuit when one of its rows is misnamed" with scenarios {
  misnamed = """
    time,position,10uA,1mA
    0,REF,0.541200,0.660960
    10,A1,0.541210,0.660970
    20,REF2,0.541200,0.660960
    30,REF,0.541200,0.660960
    """

  message = "\"REF2\" can't be a part's position (the reference is written REF)"
  expect run_on(misnamed, one_pair(50)) == refusal("session", 4, message)
}

test "the reference isn't picked when its name has separators in it" with scenarios {
  measured = """
    time,position,1mA
    0,R.E.F.,0.660000
    1,REF,0.660000
    2,A1,0.660002
    3,REF,0.660000
    """

  message = "\"R.E.F.\" can't be a part's position (the reference is written REF)"
  expect run_on(measured, one_pair(50)) == refusal("session", 2, message)
}

test "a position that only has the letters REF in it is a part" with scenarios {
  lookalikes = """
    time,position,10uA,1mA
    0,REF,0.600000,0.601001
    10,REFILL1,0.600200,0.601211
    20,T1-REF,0.600230,0.601221
    30,ref,0.600000,0.601001
    """

  expected = """
    PICKING SHEET
    2 parts: 2 in sets, 0 spare, 0 held back

    No shortages.

    BUILD LIST
    Circuit  Kind  Wanted  Made  Tolerance  Worst
    VCO      pair       1     1      50 uV  30 uV

    SETS
    Set  Circuit  Worst  Parts
     #1  VCO      30 uV  T1-REF, REFILL1

    PICK BY TRAY POSITION
         Position  Set  Circuit
    [ ]  T1-REF     #1  VCO
    [ ]  REFILL1    #1  VCO

    """

  // T1-REF rises by only 991 uV, which is flat.
  without_bridge = """
    PICKING SHEET
    2 parts: 0 in sets, 1 spare, 1 held back

    SHORTAGES
    VCO  short by 1 pair

    BUILD LIST
    Circuit  Kind  Wanted  Made  Tolerance  Worst
    VCO      pair       1     0      50 uV      -

    MEASURE AGAIN
    Position  Why
    T1-REF    held back: it reads flat, so may be dead

    """

  expect run_on(lookalikes, one_pair(50), "--bridge") == CommandResult { stdout: expected }
  expect run_on(lookalikes, one_pair(50)) == CommandResult { exit_code: 1, stdout: without_bridge }
}

test "a part isn't paired with itself when a separator between letters is left out" with scenarios {
  measured = """
    time,position,1mA
    0,REF,0.660000
    1,B-C07,0.660100
    2,b c 7,0.660101
    3,A1,0.661000
    4,BC07,0.660102
    5,REF,0.660000
    """

  message = "\"BC07\" and \"B-C07\" may be one part, as only separators between letters tell them "
    + "apart (spell them alike, or rename one)"
  expect run_on(measured, one_pair(50)) == refusal("session", 6, message)
}
