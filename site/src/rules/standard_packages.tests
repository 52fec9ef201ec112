import ./packages { to_float }

// A chip's bare code stands for all of its spellings.
const pinned = """
  0.6 × 0.3: 0201
  1 × 0.5: 0402
  1.6 × 0.8: 0603 SOD-523 D_SOD-523
  2 × 1.25: 0805
  3.2 × 1.6: 1206
  3.2 × 2.5: 1210 Crystal_SMD_3225-4Pin_3.2x2.5mm
  4.5 × 3.2: 1812
  5 × 2.5: 2010
  6.3 × 3.2: 2512
  2.5 × 1.25: SOD-323 D_SOD-323
  3.7 × 1.6: SOD-123 D_SOD-123
  5.2 × 2.6: DO-214AC D_SMA
  5.4 × 3.6: DO-214AA D_SMB
  7.9 × 5.9: DO-214AB D_SMC
  2.4 × 2.9: SOT-23 SOT23
  2.8 × 2.9: SOT-23-5 SOT23-5 SOT-23-6 SOT23-6
  2.1 × 2: SOT-323 SOT-323_SC-70 SOT-363 SOT-363_SC-70-6
  4.1 × 4.5: SOT-89 SOT-89-3
  7 × 6.5: SOT-223 SOT223 SOT-223-3_TabPin2
  9.9 × 6.6: TO-252 TO-252-2 DPAK
  6 × 4.9: SOIC-8_3.9x4.9mm_P1.27mm
  6 × 8.7: SOIC-14_3.9x8.7mm_P1.27mm
  6 × 9.9: SOIC-16_3.9x9.9mm_P1.27mm
  4.9 × 3: MSOP-8 MSOP-8_3x3mm_P0.65mm MSOP-10 MSOP-10_3x3mm_P0.5mm
  6.4 × 5: TSSOP-14 TSSOP-14_4.4x5mm_P0.65mm TSSOP-16 TSSOP-16_4.4x5mm_P0.65mm
  6.4 × 6.5: TSSOP-20 TSSOP-20_4.4x6.5mm_P0.65mm
  9 × 9: LQFP-32_7x7mm_P0.8mm LQFP-48 LQFP-48_7x7mm_P0.5mm
  12 × 12: LQFP-64_10x10mm_P0.5mm
  16 × 16: LQFP-100_14x14mm_P0.5mm
  3 × 3: QFN-16-1EP_3x3mm_P0.5mm_EP1.7x1.7mm
  4 × 4: QFN-24-1EP_4x4mm_P0.5mm_EP2.6x2.6mm
  5 × 5: QFN-32-1EP_5x5mm_P0.5mm_EP3.45x3.45mm
  5.4 × 5: LED_WS2812B_PLCC4_5.0x5.0mm_P3.2mm
  """

// Returns 0603 for R0603 or R_0603_1608Metric, and any other kind of name as it is.
fn bare_name(name: Str) -> Str {
  for prefix in ["LED_", "LED", "R_", "R", "C_", "C", "L_", "L"] {
    code = (name.strip_prefix(prefix) else continue).cut('_').0
    if code.size == 4 and code.parse_digits(10) is not none { return code }
  }

  name
}

test "the standard sizes are these, and no other name has one" {
  var expected = Map<Text, Text>()
  for line in pinned.lines() {
    (size, some(names)) = line.cut(':') else panic("each line has a colon")
    for name in names.words() { expected[name] = size }
  }

  for entry in standard_entries {
    (width, height) = lengths_of(entry)
    expect (entry.name, expected.get(bare_name(entry.name))) == (entry.name, "{width} × {height}")
  }

  // Nine chips have eight more spellings each.
  expect standard_entries.size == expected.size + 9 * 8
}

fn lengths_of(entry: Entry) -> (F64, F64) {
  (some(width), some(height)) = (entry.width, entry.height) else panic("it has both lengths")
  (to_float(width), to_float(height))
}

// A code such as 1608 is a length and then a width, in steps of `step` millimeters.
fn fits_code(entry: Entry, code: Str, step: F64, tolerance: F64) -> Bool {
  number = code.parse_digits(10) else return false
  (width, height) = lengths_of(entry)
  (width - F64(number / 100) * step).abs() <= tolerance
    and (height - F64(number % 100) * step).abs() <= tolerance
}

// This doesn't rely on the list above, which could share a mistake with the table.
test "a chip is the size that its two codes say" {
  chips = standard_entries.filter(entry => entry.name.ends_with("Metric"))
  expect chips.size == 9 * 4
  for entry in chips {
    [_, imperial, metric] = entry.name.split('_').list() else panic("it has three parts")
    expect fits_code(entry, metric[..4], 0.1, 0.051) and fits_code(entry, imperial, 0.254, 0.16)
  }
}
