// These were recorded before any tuning, so they change only if the sound does.
test play {
  :voices, 1 => 0x0a0fdc887e9008f4
  :growls, 1 => 0xf81cd124840b25fb
  :tangle, 1 => 0x60a9c06fc300456f
}
