# Reviews

## 2027-01-09, after reject slots were added
One bug was found, in the map. None was found in reject slots or centering.

### Bug: the arm enters a slot of a slanted wafer that lies on another wafer
A wafer slants from slot 1 to slot 3, and rests on a second wafer. Every wafer has the nominal thickness, and whatever rests on a seat is within `seat_tolerance`. Slots 1 to 3 should all be blocked, since SPEC.md says that the arm never enters a slanted slot, and rule 9 in NOTES.md says the same of a slot that holds either side. The driver takes the slant for a stack in slot 2, and leaves slot 1 open.

Inputs 1 and 3 use README.md's cassette of 100 mm wafers, with the default beam: `Layout { slot_count: 6, pitch: 4_760, thickness: 525, thickness_tolerance: 100 }`. Input 2 uses `Layout { slot_count: 6, beam_span: 10 }`.

| | Load | Latched heights | Slots 1 to 3 are mapped as | What the program did |
|-|-|-|-|-|
| 1 | A flat wafer is in slot 1, and the slant's lower side lies on it. The seats are 300 µm high. | 49060, 49585, 53183, 55507 | `single`, `doubled`, `unclear` | `center_all(90_000)` went into slot 1 to lift the flat wafer from under the slant. Five wafers were recorded, of two. |
| 2 | The same with 300 mm wafers, and seats 200 µm high. | 54200, 54975, 63626, 66324 | `single`, `doubled`, `empty` | The same, with four recorded. Slot 3 is open too. |
| 3 | Two wafers slant together. The seats are 480 µm high. | 53048, 56002 | `empty`, `doubled`, `unclear` | With a flawed wafer in slot 5 as well, `center_all(90_000, [1])` carried it into slot 1. The two slanted wafers were recorded as six. |

Each time, the simulator panicked with "the arm entered a slanted slot". README.md's limits said that two slanted wafers count as one, and that the arm stays out when a slant passes for a stack. Neither allows this.

A simulated slant ignores `rise` and never lies on another wafer. So for 1 and 2, load `:slot(1)`, and `:across(1)` with `climb: 2`, and give the heights by `Robot.sweep.answer_next`. For 3, load one such slant that's 1,050 µm thick, and set the simulator's `first_seat` to 44,480.

With the default beam, load 1 also fails with a pitch of 6,350 and wafers of 725 µm, from 340 µm high, and with 4,760 and 675, from 220 µm high. With a 10% beam, both loads also fail over five slots at a pitch of 4,760. No case was found for the default cassette with the default beam.

### Known gaps, for the owner to decide
Each was tried, and could hurt a user.
- **A good wafer in a reject slot stays among the rejects.** With flawed wafers in slots 1 and 2, a good one in 24, and reject slots 24 and 23, the first goes to 23 and the second stays in 2. Someone who empties the reject slots without reading the report discards a good wafer and keeps a flawed one. This is the open question in NOTES.md.
- **A loose `seat_tolerance` is allowed, and hides a slant.** With 2,300 and a 10% beam in the default cassette, a wafer across slots 1 and 2 that sits 2.3 mm low latches 56200 and 57975. Slot 2 is `empty`.
- **A `beam_span` that's set too high leaves slots open.** With 60 for a beam of 20%, a slant from slot 0 to 3 leaves 0 and 3 `empty`.
- **Slight damage on a wafer with flats passes.** A 100 mm wafer with an extra flat 6 mm long is centered as having no secondary. Ripples that weren't refused turned the primary by up to 0.37°, and moved the center by up to 33 µm.

The owner has accepted these before, and they're as described: two wafers of 450 µm are `single`, and the arm goes in; two slanted wafers that lie together are recorded as one; a 1 mm chip on a wafer with no notch passes for the notch; and `recover` pulls the blade back with a warped wafer loose on it.

### What else was tried
- 4,500 batches on drawn loads, three to a driver, with reject slots that were occupied, blocked, repeated or the wafer's own. 1,772 were cut short and recovered. The placements and the record always matched the simulator.
- Good wafers of 50 to 450 mm, notched and with flats, with 1,440 to 16,384 samples, noise, and offsets of up to a fifth of the radius. The center was always within 5 µm. The only ones refused were those that NOTES.md names: 450 mm with too few samples, and a flat beyond the sensor's range.
- 162,000 spins with chips, extra flats, ripples, wrong sizes, large offsets, heavy noise, and a stuck or saturated sensor. None panicked.
- README.md's three programs, from another project, which print what it shows. The demo and the benchmark run.
