test is_slotted_page {
  0    => false
  1    => false
  2    => true
  4095 => true
  4096 => false
  4097 => true
}
