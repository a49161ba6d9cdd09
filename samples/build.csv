circuit,kind,sets,tolerance_uv
VCO converter,pair,3,50
Ladder filter,quartet,1,250
