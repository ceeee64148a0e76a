// Finds dead air, which is a long run of silent frames while a live source is being steered.

pub type DeadAirDetector {
  // How many such frames in a row make dead air, or 0 if it's turned off.
  pub readonly length: Size,
  // How many there have been. It stops at `length`, so a run gets there only once.
  pub readonly frames_counted: Size = 0,
}
  claim @frames_counted <= @length

pub fn DeadAirDetector.new(length: Size) -> DeadAirDetector { DeadAirDetector { length } }

pub fn DeadAirDetector.is_off(self) -> Bool { @length == 0 }

// Counts a frame of the run, and returns whether it's the one that completes dead air.
pub fn DeadAirDetector.count_frame(edit self) -> Bool {
  if @frames_counted == @length { return false }
  @frames_counted += 1
  @frames_counted == @length
}

// Starts the count again, for a frame that breaks the run.
pub fn DeadAirDetector.restart(edit self) { @frames_counted = 0 }
