CGATS.17
DESCRIPTOR "Value scale and tint scale"
NUMBER_OF_FIELDS 4
BEGIN_DATA_FORMAT
SCALE LAB_L LAB_A LAB_B
END_DATA_FORMAT
NUMBER_OF_SETS 10
BEGIN_DATA
Gray 20 0 0
Gray 37.5 0 0
Gray 55 0 0
Gray 72.5 0 0
Gray 90 0 0
"Red tints" 45 60 35
"Red tints" 55 48 28
"Red tints" 65 36 21
"Red tints" 75 24 14
"Red tints" 85 12 7
END_DATA
