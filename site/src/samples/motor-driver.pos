### Footprint positions ###
# Ref  Package                           PosX     PosY    Rot  Side
C1     C_0805_2012Metric              -0.8465  -1.5354   90.0  bottom
C2     C_0805_2012Metric              -0.9449  -1.5354   90.0  bottom
C3     C_0805_2012Metric              -1.0433  -1.5354   90.0  bottom
C4     C_0805_2012Metric              -1.5748  -1.8504    0.0  bottom
C5     C_0805_2012Metric              -1.5748  -1.9488    0.0  bottom
D1     D_SMB                           0.7087  -2.1654    0.0  top
D2     LED_0805_2012Metric             1.3780  -1.3386   90.0  top
D3     LED_0805_2012Metric             1.4961  -1.3386   90.0  top
D4     LED_0805_2012Metric             1.6142  -1.3386   90.0  top
Q1     TO-252-2                        2.2441  -2.1260    0.0  top
Q2     TO-252-2                       -2.2441  -2.1260  180.0  bottom
Q3     TO-252-2                        2.2441  -1.7323    0.0  top
Q4     TO-252-2                       -2.2441  -1.7323  180.0  bottom
Q5     TO-252-2                        2.2441  -1.3386    0.0  top
Q6     TO-252-2                       -2.2441  -1.3386  180.0  bottom
R1     R_0805_2012Metric               1.9291  -2.0866    0.0  top
R2     R_0805_2012Metric               1.9291  -2.1654    0.0  top
R3     R_2512_6332Metric               2.6378  -2.1260   90.0  top
R4     R_0805_2012Metric              -1.8898  -2.1260    0.0  bottom
R5     R_0805_2012Metric               1.9291  -1.6929    0.0  top
R6     R_0805_2012Metric               1.9291  -1.7717    0.0  top
R7     R_2512_6332Metric               2.6378  -1.7323   90.0  top
R8     R_0805_2012Metric              -1.8898  -1.7323    0.0  bottom
R9     R_0805_2012Metric               1.9291  -1.2992    0.0  top
R10    R_0805_2012Metric               1.9291  -1.3780    0.0  top
R11    R_2512_6332Metric               2.6378  -1.3386   90.0  top
R12    R_0805_2012Metric              -1.8898  -1.3386    0.0  bottom
U1     LQFP-48_7x7mm_P0.5mm            0.9449  -1.5354    0.0  top
U2     TSSOP-20_4.4x6.5mm_P0.65mm      1.5748  -1.8898    0.0  top
U3     SOT-223-3_TabPin2               1.0630  -2.1260    0.0  top
## End
