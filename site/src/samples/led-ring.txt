位号	封装	X坐标	Y坐标	角度	层
C1	0603	43.35	29.92	15	顶层
C2	0603	38.44	38.44	45	顶层
C3	0603	29.92	43.35	75	顶层
C4	0603	20.08	43.35	105	顶层
C5	0603	11.56	38.44	135	顶层
C6	0603	6.65	29.92	165	顶层
C7	0603	6.65	20.08	195	顶层
C8	0603	11.56	11.56	225	顶层
C9	0603	20.08	6.65	255	顶层
C10	0603	29.92	6.65	285	顶层
C11	0603	38.44	11.56	315	顶层
C12	0603	43.35	20.08	345	顶层
C13	0603	16.00	31.00	90	底层
C14	0603	18.00	31.00	90	底层
C15	0603	20.00	31.00	90	底层
C16	0603	22.00	31.00	90	底层
D1	LED_WS2812B_PLCC4_5.0x5.0mm_P3.2mm	44.00	25.00	0	顶层
D2	LED_WS2812B_PLCC4_5.0x5.0mm_P3.2mm	41.45	34.50	30	顶层
D3	LED_WS2812B_PLCC4_5.0x5.0mm_P3.2mm	34.50	41.45	60	顶层
D4	LED_WS2812B_PLCC4_5.0x5.0mm_P3.2mm	25.00	44.00	90	顶层
D5	LED_WS2812B_PLCC4_5.0x5.0mm_P3.2mm	15.50	41.45	120	顶层
D6	LED_WS2812B_PLCC4_5.0x5.0mm_P3.2mm	8.55	34.50	150	顶层
D7	LED_WS2812B_PLCC4_5.0x5.0mm_P3.2mm	6.00	25.00	180	顶层
D8	LED_WS2812B_PLCC4_5.0x5.0mm_P3.2mm	8.55	15.50	210	顶层
D9	LED_WS2812B_PLCC4_5.0x5.0mm_P3.2mm	15.50	8.55	240	顶层
D10	LED_WS2812B_PLCC4_5.0x5.0mm_P3.2mm	25.00	6.00	270	顶层
D11	LED_WS2812B_PLCC4_5.0x5.0mm_P3.2mm	34.50	8.55	300	顶层
D12	LED_WS2812B_PLCC4_5.0x5.0mm_P3.2mm	41.45	15.50	330	顶层
D13	DO-214AC	34.00	25.00	90	底层
R1	0603	28.00	30.00	90	顶层
R2	0805	19.00	15.00	90	底层
R3	0603	30.00	30.00	90	顶层
R4	0805	22.00	15.00	90	底层
R5	0603	32.00	30.00	90	顶层
R6	0805	25.00	15.00	90	底层
R7	0603	34.00	30.00	90	顶层
R8	0805	28.00	15.00	90	底层
U1	TSSOP-20	19.00	31.00	0	顶层
U2	SOT-23-5	32.00	19.00	0	顶层
