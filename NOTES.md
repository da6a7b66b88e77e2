# Notes

README.md defines the terms, and gives the rules that aren't here.

## Open questions
None.

## Rules that must always hold
1. The arm never enters a doubled slot, a slot that holds either side of a slant or lies between them, or any other that the beam couldn't show to be safe. That's so whatever the slant rests on. README.md names the tolerances that are too loose for the beam to tell.
2. The arm never places a wafer where there already is one.
3. A wafer is only carried, spun or turned once vacuum has confirmed the grip, with no other move in between, and is never lifted or lowered against a vacuum that still holds it.
4. Every wafer has exactly one recorded location. It's marked uncertain if vacuum is lost in transit, and then nothing moves.
5. Neither a notch nor a flat ever pulls a wafer off center. None of their samples, out to their shallow ends, goes into the centering fit.
6. A wafer that's reported as centered is centered, after one spin and one pass over the samples. Its notch or its primary, never its secondary, is where it was asked for, and one with flats is of the expected kind. Two things can turn it, by as much as README.md gives: damage that's too small to be a bad edge or can't be told from the notch, and a wide `notch_width`. Such damage can also pass for a notch.
7. A wafer with a chip half a degree clear of its notch is never reported as centered.
8. A damaged notched wafer whose edge stays in the sensor's range is only given a flaw that it has. README.md says what damage the sensor can't tell from a sound edge.
9. A wafer of an allowed thickness that lies flat is recorded once, in the slot that it's in, whether it sits high or low. By itself it's never called doubled, and a pair of them always is, unless a slant is in the way too.
10. Each placement says where its wafer really ended up, and the record agrees, even if a fault cut the batch short.
11. A batch spins no wafer twice, even one that it has moved to a slot further up.

## Other rules
### The map
- A sweep is refused whole if the beam is broken at either end, or its heights don't rise or are out of range.
- The arm needs the gaps below and above a slot, so anything in either one blocks it. In the default cassette, three wafers of 775 µm block the slot above if they sit more than 25 µm high.
- A shadow that has room for the thinnest wafer is taken for a slant if its middle is a quarter of the pitch or more from where a seated wafer's would be, if it's more than a pair and off its seat, or if it's a whole pitch long. One wafer or a pair within `seat_tolerance` never is. So in the default cassette, a seated stack needs at least six wafers to be a slant, but a stack of three that sits 0.6 mm low is one.
- A slant or a thick shadow blocks every slot from the lower side to the upper side of the thinnest wafer that could cast it. A side is in the slot whose seat is nearest to its underside, or the outer one on a tie. Being thick plays no part in how a shadow's wafers are recorded.
- With any beam, a shadow that's more than a pair blocks both neighbors of a slot if its middle is within `seat_tolerance` of a seated wafer's there. If it doesn't rest on that seat, less than a quarter of the pitch is near enough. So a stack of three that sits 0.3 mm low blocks both.
- A slant is recorded as one wafer. Any other shadow is recorded as the number that's nearest to its thickness, among the numbers that `thickness_tolerance` allows if there are any, and the greater on a tie. So a speck has no entry.

### Moves and batches
- When several refusals apply, a halt is named first. Then comes a slot that's missing or blocked, then an arm that's full or empty, and last a slot that's empty or occupied.
- A wafer that won't seal at the aligner counts as a loss of vacuum. A spin with too few or too many samples is a fault too, since the chuck's angle is then in doubt.
- A flawed wafer goes straight from the aligner to its reject slot. Its own slot counts as empty by then, and so does one that an earlier flawed wafer has left. Each batch starts from the beginning of its list, and spins what an earlier one set aside like any other wafer.
- `recover` refuses if anything else in the cassette has changed, even for the better. A new driver is needed then, which numbers the wafers afresh.

### Edges
- Where several flaws apply, any of them may be named. But a damaged wafer with flats is a bad edge even if it's also too far off or the wrong size, unless its edge left the sensor's range.
- A ripple that outweighs the notch makes a bad edge, even if it's within `roundness`.
- Flats are told apart by their lengths alone, straight from end to end. A flat's direction is that of the perpendicular to it from the wafer's center, and `roundness` holds along it as on the round edge.
- Two flats with under 2.5 degrees of round edge between them are a bad edge, and two with 5 or more never are for that reason.
