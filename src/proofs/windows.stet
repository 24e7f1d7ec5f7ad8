// Lemmas for the claims in windows.stet.
part of windows

proof fn ends_in_order(windows: Windows) {
  claim every later: Size {
    every earlier in 0..later { windows.far_end(earlier) < windows.far_end(later) }
  }
}

proof fn leaves_no_gap(windows: Windows, window: Size) {
  claim windows.near_end(window) < windows.near_end(window + 1) <= windows.far_end(window)
}
