<?xml version="1.0" encoding="UTF-8"?>
<ColorCorrectionCollection xmlns="urn:ASC:CDL:v1.01">
  <ColorCorrection id="a001c0">
    <SOPNode><Slope>1.06 1.00 0.93</Slope><Offset>0.004 0.000 -0.006</Offset><Power>0.98 1.00 1.03</Power></SOPNode>
    <SatNode><Saturation>0.95</Saturation></SatNode>
  </ColorCorrection>
  <ColorCorrection id="b001_TOM">
    <SOPNode><Slope>1.10 1.02 0.94</Slope><Offset>0.002 0.000 -0.004</Offset><Power>0.97 1.00 1.02</Power></SOPNode>
    <SatNode><Saturation>0.95</Saturation></SatNode>
  </ColorCorrection>
  <ColorCorrection id="A002C">
    <SOPNode><Slope>0.88 0.96 1.12</Slope><Offset>-0.010 -0.004 0.008</Offset><Power>1.05 1.02 0.97</Power></SOPNode>
    <SatNode><Saturation>0.80</Saturation></SatNode>
  </ColorCorrection>
  <ColorCorrection id="A002C">
    <SOPNode><Slope>0.92 0.98 1.08</Slope><Offset>-0.008 -0.002 0.006</Offset><Power>1.03 1.01 0.98</Power></SOPNode>
    <SatNode><Saturation>0.85</Saturation></SatNode>
  </ColorCorrection>
  <ColorCorrection id="dji0042">
    <SOPNode><Slope>1.02 1.01 1.00</Slope><Offset>0.000 0.000 0.003</Offset><Power>1.00 1.00 0.99</Power></SOPNode>
    <SatNode><Saturation>1.10</Saturation></SatNode>
  </ColorCorrection>
  <ColorCorrection id="test_chart">
    <SOPNode><Slope>1.00 1.00 1.00</Slope><Offset>0.000 0.000 0.000</Offset><Power>1.00 1.00 1.00</Power></SOPNode>
    <SatNode><Saturation>1.00</Saturation></SatNode>
  </ColorCorrection>
</ColorCorrectionCollection>
