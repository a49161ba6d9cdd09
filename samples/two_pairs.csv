circuit,kind,sets,tolerance_uv
VCO converter,pair,1,50
Current mirror,pair,1,1000
