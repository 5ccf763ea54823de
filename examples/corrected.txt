CGATS.17
ORIGINATOR "Print studio"
MEASUREMENT_SOURCE "Illumination=D50 ObserverAngle=2"
NUMBER_OF_FIELDS 5
BEGIN_DATA_FORMAT
STUDENT SAMPLE_NAME LAB_L LAB_A LAB_B
END_DATA_FORMAT
NUMBER_OF_SETS 20
BEGIN_DATA
# swatch: scanned backward, so the readings of the next 5 rows were reversed
Ana A1 21.30 0.10 -0.40
Ana A2 38.02 0.05 -0.90
Ana A3 60.80 -0.44 -0.60
Ana A4 73.15 -0.31 0.52
Ana A5 89.40 -0.20 1.10
Ana B1 44.60 58.90 34.10
Ana B2 50.70 40.25 22.00
Ana B3 64.10 35.20 20.30
Ana B4 75.90 23.00 13.10
Ana B5 86.00 11.40 6.80
# swatch: left out a scan of 5 rows, which a later scan repeats
Ben A1 21.90 0.28 -0.25
Ben A2 37.10 0.12 -0.66
Ben A3 54.00 -0.21 -0.48
Ben A4 71.30 -0.38 0.35
Ben A5 90.40 -0.12 1.38
# swatch: scanned backward, so the readings of the next 5 rows were reversed
Ben B1 46.10 59.00 33.90
Ben B2 55.90 47.20 27.10
Ben B3 64.40 36.70 21.50
Ben B4 74.30 25.10 14.80
Ben B5 85.20 12.60 7.40
END_DATA
