# Reviews

Each review describes the program as it was that day. Both bugs below have since been fixed, and so has `flats.suit`. A reject slot that isn't empty is passed over, as the owner has decided. README.md has the limits that remain.

## 2027-01-09, after reject slots were added
One bug was found, in the map. None was found in reject slots or centering.

### Bug: the arm enters a slot of a slanted wafer that lies on another wafer
A wafer slants from slot 1 to slot 3, and rests on a second wafer. Every wafer has the nominal thickness, and whatever rests on a seat is within `seat_tolerance`. Slots 1 to 3 should all be blocked, since SPEC.md says that the arm never enters a slanted slot, and rule 9 in NOTES.md says the same of a slot that holds either side. The driver takes the slant for a stack in slot 2, and leaves slot 1 open.

Inputs 1 and 3 use README.md's cassette of 100 mm wafers, with the default beam: `Layout { slot_count: 6, pitch: 4_760, thickness: 525, thickness_tolerance: 100 }`. Input 2 uses `Layout { slot_count: 6, beam_span: 10 }`.

| | Load | Latched heights | Slots 1 to 3 are mapped as | What the program did |
|-|-|-|-|-|
| 1 | A flat wafer is in slot 1, and the slant's lower side lies on it. The seats are 300 µm high. | 49060, 49585, 53183, 55507 | `single`, `doubled`, `unclear` | `center_all(90_000)` went into slot 1 to lift the flat wafer from under the slant. Five wafers were recorded, of two. |
| 2 | The same with 300 mm wafers, and seats 200 µm high. | 54200, 54975, 63626, 66324 | `single`, `doubled`, `empty` | The same, with four recorded. Slot 3 is open too. |
| 3 | Two wafers slant together. The seats are 480 µm high. | 53048, 56002 | `empty`, `doubled`, `unclear` | With a flawed wafer in slot 5 as well, `center_all(90_000, [1])` carried it into slot 1. The two slanted wafers were recorded as six. |

Each time, the simulator panicked with "the arm entered a slanted slot". README.md's limits said that two slanted wafers count as one, and that the arm stays out when a slant passes for a stack. Neither allows this.

A simulated slant ignores `rise` and never lies on another wafer. So for 1 and 2, load `:slot(1)`, and `:across(1)` with `climb: 2`, and give the heights by `Robot.sweep.answer_next`. For 3, load one such slant that's 1,050 µm thick, and set the simulator's `first_seat` to 44,480.

With the default beam, load 1 also fails with a pitch of 6,350 and wafers of 725 µm, from 340 µm high, and with 4,760 and 675, from 220 µm high. With a 10% beam, both loads also fail over five slots at a pitch of 4,760. No case was found for the default cassette with the default beam.

### Known gaps, for the owner to decide
Each was tried, and could hurt a user.
- **A good wafer in a reject slot stays among the rejects.** With flawed wafers in slots 1 and 2, a good one in 24, and reject slots 24 and 23, the first goes to 23 and the second stays in 2. Someone who empties the reject slots without reading the report discards a good wafer and keeps a flawed one. This is the open question in NOTES.md.
- **A loose `seat_tolerance` is allowed, and hides a slant.** With 2,300 and a 10% beam in the default cassette, a wafer across slots 1 and 2 that sits 2.3 mm low latches 56200 and 57975. Slot 2 is `empty`.
- **A `beam_span` that's set too high leaves slots open.** With 60 for a beam of 20%, a slant from slot 0 to 3 leaves 0 and 3 `empty`.
- **Slight damage on a wafer with flats passes.** A 100 mm wafer with an extra flat 6 mm long is centered as having no secondary. Ripples that weren't refused turned the primary by up to 0.37°, and moved the center by up to 33 µm.

The owner has accepted these before, and they're as described: two wafers of 450 µm are `single`, and the arm goes in; two slanted wafers that lie together are recorded as one; a 1 mm chip on a wafer with no notch passes for the notch; and `recover` pulls the blade back with a warped wafer loose on it.

### What else was tried
- 4,500 batches on drawn loads, three to a driver, with reject slots that were occupied, blocked, repeated or the wafer's own. 1,772 were cut short and recovered. The placements and the record always matched the simulator.
- Good wafers of 50 to 450 mm, notched and with flats, with 1,440 to 16,384 samples, noise, and offsets of up to a fifth of the radius. The center was always within 5 µm. The only ones refused were those that NOTES.md names: 450 mm with too few samples, and a flat beyond the sensor's range.
- 162,000 spins with chips, extra flats, ripples, wrong sizes, large offsets, heavy noise, and a stuck or saturated sensor. None panicked.
- README.md's three programs, from another project, which print what it shows. The demo and the benchmark run.

## 2027-01-09, a second look, where the first didn't go
One small bug was found, in how a flaw is named. It risks no wafer. **The bug above is worse, and is still there.**

### Bug: a damaged notched wafer is reported with a flaw that it doesn't have
Each of these should be a `bad_edge`. NOTES.md says that anything but the notch that's deeper than `roundness` is one, and that a flat on a notched wafer is a flaw. It lets any flaw be named that applies, but the ones named here don't. Someone who goes by the report would seat a broken wafer again and rerun it, or look for a mix-up of sizes.

For 1 to 4, put the `Disk` in slot 0 and call `center_all(90_000)`. For 3 and 4, give the `Shape` and the simulator's `nominal_radius` the disk's radius. All else is the default.

| | Wafer | The program said |
|-|-|-|
| 1 | 300 mm and 4 mm off center, which is allowed, with a piece broken out: `Disk { y: -4_000.0, chip: Chip { from_notch: 90.0, width: 30_000.0, depth: 20_000.0 } }` | `too_far_off` |
| 2 | 300 mm and on center: `Disk { chip: Chip { from_notch: 90.0, width: 40_000.0, depth: 30_000.0 } }` | `wrong_size` |
| 3 | 100 mm and on center: `Disk { radius: 50_000.0, chip: Chip { from_notch: 90.0, width: 20_000.0, depth: 10_000.0 } }` | `wrong_size` |
| 4 | A standard 150 mm wafer with flats, in a batch of notched ones of that size: `Disk { radius: 75_000.0, notch_depth: 0.0, flats: [Flat { length: 57_500.0 }, Flat { from_notch: 90.0, length: 37_500.0 }] }` | `wrong_size` |
| 5 | A standard notch, with a speck 1 mm wide and high that's 1.7° from it. Take 7,200 samples of `Disk { notch: 90.5 }`, add 1,000 to samples 1,840 to 1,847, and call `centering.fit`. | `no_notch` |

Without their chips, 1 and 3 are centered. The chip of 3 on a wafer that's described with flats is a `bad_edge`, and so is the speck of 5 far from the notch.

### Another case of the bug above
The slot of a slant's *upper* side can be mapped as `single` with two wafers in it, so a fix should try this too. Use `Layout { slot_count: 6, beam_span: 10 }`, with seats 111 µm high. A wafer of 862 µm slants from slot 1 to 2, one of 844 lies on it and slants from 1 to 3, and one of 777 lies on that in slot 3. Heights 58611, 60473, 63586, 66342, 74491, 75352 map slots 1 to 3 as `slanted`, `slanted`, `single`. `center_all` went into slot 3, and the simulator panicked.

### Known gaps, for the owner to decide
- **With a wide beam, slanted wafers that don't touch count as one.** With `beam_span: 100`, 24 wafers that each lie across the next two slots are recorded as one wafer, though SPEC.md gives every wafer a location. A flat wafer under a slant's lower side gets no entry either. Steeper slants run together with a beam of 35 or 50%. The slots are all blocked. README.md's limits only name slants that lie together.
- **A shallow notch is often missed with 1,440 samples.** `Shape` says that about half of `notch_depth` is accepted, and NOTES.md only warns of 450 mm wafers. On 300 mm, a notch 0.7 mm deep was `no_notch` in 39% of directions, and one of 0.8 mm in 8%. None was missed at 0.9 mm, or with 7,200 samples.
- **A loose `notch_width` costs accuracy, and nothing says so.** With 1,440 samples and 5 µm of noise, a sound 300 mm wafer's notch was out by up to 0.04° at the default, 0.1° at 10 mm, and 0.6° at 37.5 mm, which is the most allowed. An oval of 50 µm made that last one 2.3°.
- **`flats.suit` doesn't rule out the panic that README.md offers it for.** With a radius of 12,700 and flats of 8 and 6 mm ± 0.5, it's true, and `Shape { radius, flats }` still panics, since the default `max_offset` is over a fifth of the radius.

### What else was tried
- 6 million drawn loads of up to four wafers that slant either way and rest on each other, with heights from the geometry, in four cassettes with beams of 10 to 100%. A slot was only left open where wafers lay on each other and one slanted over three slots or more. That never happened with a beam of 35% or more, or in the default cassette with the default beam.
- A provider of `Robot` in another project, which takes time and gives samples 1, 7 or 1,024 at a time, with the caller's deadline at each second of a batch. Each of 390 runs left a true record, recovered if it had halted, and then centered its good wafers. A deadline that has already passed halts the driver, though nothing has moved.
- 90,000 good wafers, with other values for each limit in `Shape`, and with flats on wafers of 2 inches to 300 mm. The center was within 3.1 µm, or 10 µm for 50 mm wafers with a `radius_tolerance` of 5 mm. None with flats was refused.
- The most samples allowed, 4,294,967,295, notched and with flats. The fit was exact, and took seconds. A million noisy samples through the driver were centered too.
