// The sizes that the table starts with. Each is the nominal body with its leads, turned as KiCad's
// library has it. A name that comes in several sizes, such as QFN-32 or SOIC-8, is left out.
import ./packages { Entry, Length }

pub const standard_entries: List<Entry> = [
  chip("0201", "0603", 0.6, 0.3),
  chip("0402", "1005", 1.0, 0.5),
  chip("0603", "1608", 1.6, 0.8),
  chip("0805", "2012", 2.0, 1.25),
  chip("1206", "3216", 3.2, 1.6),
  chip("1210", "3225", 3.2, 2.5),
  chip("1812", "4532", 4.5, 3.2),
  chip("2010", "5025", 5.0, 2.5),
  chip("2512", "6332", 6.3, 3.2),
  named(["SOD-523", "D_SOD-523"], 1.6, 0.8),
  named(["SOD-323", "D_SOD-323"], 2.5, 1.25),
  named(["SOD-123", "D_SOD-123"], 3.7, 1.6),
  named(["DO-214AC", "D_SMA"], 5.2, 2.6),
  named(["DO-214AA", "D_SMB"], 5.4, 3.6),
  named(["DO-214AB", "D_SMC"], 7.9, 5.9),
  named(["SOT-23", "SOT23"], 2.4, 2.9),
  named(["SOT-23-5", "SOT23-5", "SOT-23-6", "SOT23-6"], 2.8, 2.9),
  named(["SOT-323", "SOT-323_SC-70", "SOT-363", "SOT-363_SC-70-6"], 2.1, 2.0),
  named(["SOT-89", "SOT-89-3"], 4.1, 4.5),
  named(["SOT-223", "SOT223", "SOT-223-3_TabPin2"], 7.0, 6.5),
  named(["TO-252", "TO-252-2", "DPAK"], 9.9, 6.6),
  named(["SOIC-8_3.9x4.9mm_P1.27mm"], 6.0, 4.9),
  named(["SOIC-14_3.9x8.7mm_P1.27mm"], 6.0, 8.7),
  named(["SOIC-16_3.9x9.9mm_P1.27mm"], 6.0, 9.9),
  named(["MSOP-8", "MSOP-8_3x3mm_P0.65mm", "MSOP-10", "MSOP-10_3x3mm_P0.5mm"], 4.9, 3.0),
  named(["TSSOP-14", "TSSOP-14_4.4x5mm_P0.65mm", "TSSOP-16", "TSSOP-16_4.4x5mm_P0.65mm"], 6.4, 5.0),
  named(["TSSOP-20", "TSSOP-20_4.4x6.5mm_P0.65mm"], 6.4, 6.5),
  named(["LQFP-32_7x7mm_P0.8mm", "LQFP-48", "LQFP-48_7x7mm_P0.5mm"], 9.0, 9.0),
  named(["LQFP-64_10x10mm_P0.5mm"], 12.0, 12.0),
  named(["LQFP-100_14x14mm_P0.5mm"], 16.0, 16.0),
  named(["QFN-16-1EP_3x3mm_P0.5mm_EP1.7x1.7mm"], 3.0, 3.0),
  named(["QFN-24-1EP_4x4mm_P0.5mm_EP2.6x2.6mm"], 4.0, 4.0),
  named(["QFN-32-1EP_5x5mm_P0.5mm_EP3.45x3.45mm"], 5.0, 5.0),
  named(["Crystal_SMD_3225-4Pin_3.2x2.5mm"], 3.2, 2.5),
  named(["LED_WS2812B_PLCC4_5.0x5.0mm_P3.2mm"], 5.4, 5.0),
].flat_map(entries => entries)

fn named(names: [Text], width: Length, height: Length) -> List<Entry> {
  names.map(name => Entry { name, width, height })
}

// A bare code, such as 0603, is the one in hundredths of an inch.
fn chip(code: Str, metric_code: Str, width: Length, height: Length) -> List<Entry> {
  var names: List<Text> = [code]
  for kind in ["R", "C", "L", "LED"] {
    names.push("{kind}{code}")
    names.push("{kind}_{code}_{metric_code}Metric")
  }

  named(names, width, height)
}
