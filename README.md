# Live caption relay

A TCP server that takes timed captions from stenographers, and passes them to a broadcast encoder.
