instrument,units,circuit,kind,sets,tolerance_uv
Voice,2,VCO,pair,2,50
Voice,2,Filter,quartet,1,250
Fuzz,1,Input,pair,1,1000
