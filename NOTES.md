# Notes

## Open questions
None.

## Rules that must always hold
1. The arm never enters a doubled or slanted slot, or any other that the beam couldn't show to be safe.
2. The arm never places a wafer where there already is one.
3. A wafer is only carried, spun or turned once vacuum has confirmed the grip, with no other move in between, and is never lifted or lowered against a vacuum that still holds it.
4. Every wafer has exactly one recorded location. It's marked uncertain if vacuum is lost in transit, and then nothing moves.
5. The notch never pulls a wafer off center: its samples are left out of the centering fit.
6. A wafer that's reported as centered is centered, with its notch where it was asked for, after one spin and one pass over the samples. There are two limits, and README.md gives the size of each. Damage that can't be told from one unbroken dip, no wider than `notch_width`, can turn the notch or pass for one. And a wide `notch_width` lets noise and unevenness turn even a sound wafer's notch, by about a degree or more at the widest.
7. A wafer of an allowed thickness that lies flat is recorded once, in the slot that it's in, whether it sits high or low.
8. A slot with one wafer of an allowed thickness in it is never called doubled. A pair of such wafers that lies flat always is, unless a slant is in the way too.
9. The arm never enters a slot that holds either side of a slanted wafer, or that lies between them, whatever that wafer rests on. README.md names the tolerances that are too loose for the beam to tell.
10. A wafer with a chip half a degree clear of its notch is never reported as centered.
11. A flat never pulls a wafer off center: no sample from either flat, out to its shallow ends, goes into the centering fit.
12. A wafer with flats that's reported as centered is centered, is of the expected kind, and has its primary, never its secondary, where it was asked for, after one spin and one pass over the samples. Damage that's too small to be a bad edge can turn it, by as much as README.md gives.
13. Each placement says where its wafer really ended up, and the record agrees, even if a fault cut the batch short.
14. A batch spins no wafer twice, even one that it has moved to a slot further up.
15. A damaged notched wafer whose edge stays in the sensor's range is only given a flaw that it has. README.md says what damage the sensor can't tell from a sound edge.

## Other rules
- Nobody reaches into a mapped cassette. After any work by hand, the program has to map it again.
- A lost wafer halts the robot, since it could be lying in the arm's way, until a person says where it is.
- In a batch, a centered wafer goes back to its own slot, and one that won't seal stays in its own. Neither uses up a reject slot.
- A flawed wafer goes from the aligner to the first of the batch's reject slots that's empty at that moment, or back to its own slot if none is. One that's occupied, blocked or already filled is passed over. The wafer's own slot is empty by then, and so is one that an earlier flawed wafer has left.
- Each batch starts from the beginning of its list. It doesn't know what an earlier batch set aside, and spins those wafers like any others.
- A batch with a reject slot that the cassette doesn't have is refused as no such slot, before anything moves. As with `pick`, a halt is named before that, and a full arm after it.
- A report's slot map is the cassette as the batch found it.
- Vacuum is the only sensor on the blade and the chuck. A warped wafer never seals, so a person has to see that both are bare before `start` or `recover`.
- A tall stack that's off its seat counts as one slant, which can cast the very same shadow. So a stack of three that sits 0.6 mm low is recorded as one wafer in the slot below, and three slots are `slanted`.
- A shadow between one wafer and two counts as the nearer. With the defaults, that's two from 1,163 µm.
- A slot is `unclear`, and blocked, if its shadow is neither a flat wafer, a stack nor a slant, or if anything is in the gap above or below it. In the default cassette, three wafers of 775 µm on their seat stay just clear of the slot above, and block it if they sit more than 25 µm high.
- A slot is only `doubled` if two or more wafers are recorded in it. One that's blocked only by a neighbor's flat wafer or stack is `unclear`.
- One wafer or a pair that's within its seat's tolerance is never a slant. A taller stack is, once its middle is a quarter of the pitch above where one wafer's would be, which takes at least six wafers in the default cassette.
- The beam crosses the middle of a wafer, over `beam_span` percent of its width, and sees that share of a slanted wafer's rise. That's a whole number from 10 to 100, and 20 by default.
- A slant blocks every slot from the one that holds its lower side to the one that holds its upper side, for a wafer of any allowed thickness, and any other that its shadow is in the way of. A side is in the slot whose seat is nearest to its underside, or the outer one on a tie. It's recorded once, in the lowest slot that it blocks.
- A shadow that's thicker than any pair could be a wafer that slants over three slots, and is in the way of all three, if its middle is within `seat_tolerance` of a seated wafer's. If it doesn't rest on that seat, less than a quarter of the pitch is near enough. So a stack of three that sits 0.3 mm low also blocks the slot below it.
- A shadow is *thick* if it's thicker than any one allowed wafer, and at least the thinnest allowed thickness plus the beam's share of the pitch. Wherever it lies, it blocks every slot from the lower side to the upper side of the thinnest wafer that could cast it. A slot that only this rule blocks is `unclear`, and the rule plays no part in how wafers are recorded.
- Any other wafer or stack is recorded in the slot of the cassette whose seat is nearest to the underside of its shadow, or the lower slot on a tie.
- A stack is recorded as the number of wafers that's nearest to its thickness, among the numbers that `thickness_tolerance` allows if there are any, and the greater on a tie. So a speck has no entry.
- A sweep is refused whole if the beam is broken at either end, or its heights don't rise or are out of range.
- A wafer that won't seal in its slot is set down again and stays certain. One that won't seal at the aligner counts as a loss of vacuum.
- An uncertain wafer's location is the last one that was confirmed.
- A spin with too few or too many samples is a fault, since the chuck's angle is then in doubt.
- A wafer that's too far off center, is the wrong size, has no notch or has a bad edge is flawed, and is neither turned nor shifted. So is one that has no primary flat or is the wrong kind. Wafers are notched unless they're described as having flats. Where notches are expected, a chip, a speck or a flat makes a bad edge.
- A wafer whose edge has a ripple that outweighs its notch is refused as a bad edge, even if the ripple is within `roundness`.
- The notch is one unbroken dip, no wider than `notch_width`. Anything else that's deeper than `roundness` is a bad edge, beside the notch as elsewhere. The driver may overlook less than half a degree, either of sound edge between two dips or of extra width.
- A description with flats isn't allowed unless every secondary is shorter than every primary, the longest primary is no longer than the radius, the largest offset is within a fifth of the radius, and the shortest secondary is more than twice as deep as `roundness`, on a wafer of the nominal radius. The notch's width and depth play no part in it. It gives a secondary's length even if none is expected.
- A good wafer with flats has one primary, and one secondary or none. They're told apart by their lengths alone, straight from end to end. A flat's direction is that of the perpendicular to it from the wafer's center, and the secondary's angle is counterclockwise from the primary.
- On the ready-made sizes, with 1,440 samples or more and 5 µm of noise, the center is found to 5 µm, the primary's direction to 0.03 degrees, the secondary's angle to 0.1 degrees and the lengths to 0.2 mm, at any allowed offset. A wafer within those margins of a limit may go either way.
- A sound wafer that's round, or has only a secondary, has no primary flat. One that's good, except that its secondary isn't as expected, is the wrong kind. A secondary is where it's expected if it's within 5 degrees, either way around.
- Anything else on a wafer with flats is a bad edge: a flat of neither length, two primaries, two secondaries, a notch, or a chip or speck. `roundness` holds along a flat as on the round edge. It's measured from the fitted circle and lines. Two flats with under 2.5 degrees of round edge between them are a bad edge too, and two with 5 or more never are for that reason.
- Where several flaws apply, any of them may be named. If the edge leaves the sensor's range, any flaw at all may be. A wafer with flats whose edge is damaged is a bad edge, even if it's also too far off or the wrong size, unless that edge left the sensor's range.
- A flat that's deep enough to leave the sensor's range of 32.7 mm can't be measured, so its wafer is refused.
- A turn needs at least 1,440 samples. A notch that's shallower than README.md gives for the wafer and the samples may be refused as no notch. With 1,440, that takes in a standard notch on a 450 mm wafer.
- `recover` refuses if anything else in the cassette has changed, even for the better. Start a new driver then, which numbers the wafers afresh.
- The driver sets no time limits. The port's provider does, or the caller's deadline.
