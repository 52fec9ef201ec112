// Made-up boards, for trying the page without a file.

const sensor_hub: Str = embed "samples/sensor-hub.csv"
const motor_driver: Str = embed "samples/motor-driver.pos"
const led_ring: Str = embed "samples/led-ring.txt"

pub table Sample | label: Str                           | contents: Str {
  sensor_hub     | "Sample: a sensor hub with mistakes" | sensor_hub
  motor_driver   | "Sample: a motor driver from KiCad"  | motor_driver
  led_ring       | "Sample: a clean LED ring"           | led_ring
}
