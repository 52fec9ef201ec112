Designator,Footprint,Mid X,Mid Y,Rotation,Layer
C1,C0603,1618,617,135,Top
C2,C0603,1785,784,135,Top
C3,C0805,1106,1129,135,Top
C4,C0805,1189,1213,135,Top
C5,C0805,1320,1249,135,Top
C6,C1206,846,1457,90,Top
C7,C1206,949,1457,90,Top
C8,C0603,630,945,0,Top
C9,C0805,2539,1476,0,Top
C10,C0805,2657,1476,0,Top
C11,C0603,1378,276,90,Top
C12,C0603,1535,276,90,Top
C13,C0603,2185,583,0,Top
C14,C0603,2520,315,0,Top
C15,C0402,2835,610,0,Top
C16,C0402,2913,610,0,Top
C17,C1206,2835,217,0,Top
C18,C0603,2031,1151,45,Bottom
C19,C0603,1920,1040,45,Bottom
C20,C0603,2254,929,45,Bottom
C21,C0603,2142,817,45,Bottom
C22,C0603,2198,1096,135,Bottom
C23,C0603,1975,873,135,Bottom
C24,C1206,2972,1378,90,Bottom
C25,C1206,2854,1378,90,Bottom
C26,C0603,906,1299,0,Bottom
C27,C0603,906,1220,0,Bottom
C28,C0603,906,1142,0,Bottom
C29,C0603,1260,433,0,Bottom
C30,C0603,1260,354,0,Bottom
C31,C0603,2874,787,90,Bottom
C32,C0603,2795,787,90,Bottom
D1,DO-214AC,236,1476,0,Top
D2,SOD-123,354,1083,0,Top
D3,LED0805,315,177,90,Top
D4,LED0805,449,177,90,Top
D5,LED0805,583,177,90,Top
D6,LED0805,717,177,90,Top
D7,LED0805,850,177,90,Top
D8,LED0805,984,177,90,Top
D9,SOD-123,1874,299,0,Top
D10,DO-214AA,472,433,0,Bottom
J1,USB-C-16P,157,866,270,Top
J2,FPC-24,3346,1024,90,Top
L1,L1210,236,1280,0,Top
L2,L1812,3189,276,90,Top
Q1,SOT-23,3071,1457,0,Top
Q2,SOT-23,3071,1260,0,Top
Q3,SOT-23,3071,1063,0,Top
Q4,SOT-23,3071,866,0,Top
Q5,SOT-23,1772,276,0,Top
Q6,TO-252,472,866,90,Bottom
R1,R0603,1751,1096,45,Top
R2,R0603,1696,1151,45,Top
R3,R0603,1640,1207,45,Top
R4,R0603,1584,1263,45,Top
R5,R0603,1529,1318,45,Top
R6,R0603,1278,678,45,Top
R7,R0603,1222,734,45,Top
R8,R0603,1167,789,45,Top
R9,R0603,1111,845,45,Top
R10,R0603,413,906,0,Top
R11,R0603,413,827,0,Top
R12,R0603,724,945,0,Top
R12,R0603,1850,1496,0,Top
R13,R0603,315,315,90,Top
R14,R0603,449,315,90,Top
R15,R0603,583,315,90,Top
R16,R0603,717,315,90,Top
R17,R0603,850,315,90,Top
R18,R0603,984,315,90,Top
R19,R0603,2913,1457,0,Top
R20,R0603,2913,1260,0,Top
R21,R0603,2913,1063,0,Top
R22,R0603,2913,866,0,Top
R23,R0603,2283,1437,0,Top
R24,R0603,2283,1370,0,Top
R25,R0603,2283,1303,0,Top
R26,R0603,2283,1236,0,Top
R27,R0603,2283,1169,0,Top
R28,R0603,2283,1102,0,Top
R29,R0603,2283,1035,0,Top
R30,R0603,2283,969,0,Top
R31,R0603,1299,276,90,Top
R32,R0603,1457,276,90,Top
R33,R0603,2287,583,0,Top
R34,R0603,2520,472,0,Top
R35,R0603,2520,394,0,Top
R36,R2512,2598,827,0,Top
R37,R0603,2913,512,0,Bottom
R38,R0603,2913,433,0,Bottom
R39,R0603,2913,354,0,Bottom
R40,R0603,2913,276,0,Bottom
R41,R0805,1654,1378,90,Bottom
R42,R0805,1559,1378,90,Bottom
R43,R0805,1465,1378,90,Bottom
R44,R0805,1370,1378,90,Bottom
R45,R1206,622,457,0,Bottom
R46,R0603,1299,906,0,Bottom
R47,R0603,1299,827,0,Bottom
U1,LQFP-64_10x10mm_P0.5mm,1417,984,45,Top
U2,SOT-223,591,1378,0,Top
U3,TSSOP-20,2598,1220,0,Top
U4,SOIC-8_3.9x4.9mm_P1.27mm,2244,394,0,Top
U5,MSOP-10,669,787,0,Top
U6,LGA-14,2874,472,0,Top
U7,SOIC-14_3.9x8.7mm_P1.27mm,2559,394,90,Bottom
U8,SOT-23-5,1457,866,0,Bottom
Y1,Crystal_SMD_3225-4Pin_3.2x2.5mm,1701,701,45,Top
C40,C0603,#REF!,905,0,Top
R50,R0603,2010,1120,,Top
