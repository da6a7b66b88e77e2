# Notes

## Open questions
- **Can someone reach into the cassette after it's mapped?** SPEC.md names no door switch, so the driver takes it that nobody does. After any work by hand, the program has to map the cassette again.
- **What does the robot do after it loses a wafer?** SPEC.md only says to mark it uncertain. The driver also stops, since the wafer could be lying in the arm's way, until a person says where it is.
- **Where does a centered wafer go?** SPEC.md names one cassette and no other station, so it goes back to that cassette.

## Rules that must always hold
1. The arm never enters a doubled or slanted slot, or any other that the beam couldn't show to be safe.
2. The arm never places a wafer where there already is one.
3. A wafer is only carried once vacuum has confirmed the grip.
4. Every wafer has exactly one recorded location. It's marked uncertain if vacuum is lost in transit, and then nothing moves.
5. The notch never pulls a wafer off center: its samples are left out of the centering fit.
6. A wafer that's reported as centered is centered, with its notch where it was asked for, after one spin and one pass over the samples.
