# A guide for the next programmer
README.md says what the package does, and NOTES.md has its rules. This page says how it does it.

## The folders
| Where | What it's for |
|-|-|
| multiblock.stet | All that a game can call, with the claims on each call. proved.stet extends those to a whole game. |
| core/ | How it's done. A module's own tests are beside it, in a .tests file. |
| tests/ | Tests of the whole package, as a game sees it. `stet test` runs them. |
| test/ | Scripts that run built programs, for the times, the largest inputs and the examples. `stet test --scripts` runs them. |
| bench/ | Programs that time the package, and need `stet build`. The scripts run those that have limits. |
| fixtures/ | The worlds, boxes, drawings and timers that tests/, test/ and bench/ share. Look here before you write a helper. |
| demo/ | Examples for a game's author. |
| proofs/, saved/ | Stet writes these: proofs that took a long search, and the layout of a save. |

A change has to pass `stet prove --thorough`, and then `stet test --thorough --scripts`.

**Three things check the rest, so keep them apart from it,** however alike they look: the spec functions, tests/model.tests, and the growing search, which is search.stet with its route, outline, plan and sieve. Growing does share closest.stet with the other searches, so it's the model that checks which near miss is chosen.

## Which search a blueprint gets
`choose`, in core/methods.stet, gives each blueprint one method for its edits and one for its hints, which are the near misses. Every method gives the same answers. The first four shapes are the *quick* blueprints of README.md, and "the quick searches" are all but growing.

| Shape | Its edits | Its hints |
|-|-|-|
| Small | small.stet | small.stet |
| Solid | A hunt, in hunt.stet | near_solid.stet |
| Hull without fittings | hull_search.stet | near_hull.stet |
| Hull with fittings | Growing, if sounding.stet says that it's worth a try | near_hull.stet, and then near_fitted.stet |
| Any other | Growing, in search.stet | near_growing.stet |

There are two exceptions.
- A hull is *molded* if ground of its walls' material could look like millions of it, or if it has fittings and is drawn large. Its edits then use narrowing.stet instead. In the ground its hints try that first, in near_molded.stet, and fall back on the search above.
- A box with odd corners can be seen either way. Its hints take those corners for fittings, if that leaves far fewer hulls to search for.

## The path of an edit
1. `World.set` writes the block to the grid, which keeps the bit planes up to date.
2. The roster drops the machines and the kept matches that the new material spoils.
3. finder.stet takes a survey, and has each blueprint that can use the material look for matches that have a cell there. Nearly all of them can use air, so shortlist.stet thins those out first. Most matches go to the roster, which keeps them even if they lose. A solid or a molded hull has too many, so it only tells the scouts where to look.
4. `Roster.settle` has the new matches bid, along with those that a broken machine had kept out. The best bid goes first, and `Machines.try_to_form` decides whether it forms, resizes or loses. Each machine that it displaces lets more matches bid.

A `set_all` that has four changes for each chunk in use is written *wholesale*, and census.stet then does step 3 for the whole world. A load does the same for one section, in streaming.stet. Growing can't take a census, so its materials still go a block at a time.

## The path of a hint
1. near_miss.stet takes a survey, and shortlist.stet picks the blueprints that could have a block in reach.
2. Each of those is searched with a small budget, and then with larger ones, since the cost rises steeply.
3. The search offers placements to a `Closest`, which keeps the best that may be a near miss. `Placement.keeps_blocks_from_hint` says which machines are in the way.
4. changes.stet lists what the winner lacks. It reads the blocks themselves, and it's the part that's proved.

## Words
| Word | What it means |
|-|-|
| **The world** | |
| Chunk, section | The grid stores cubes of 8 blocks each way, and a game loads cubes of 16. |
| Plane | A bit for each block, which says whether it's in one set of materials. A set bit is a *mark*, and a *tile* is 8x8 bits in one word. |
| Presence | A word with a bit for each plane that has marks in some place. |
| Survey | The 8x8x8 blocks around a position, cut out of the planes once for all the blueprints. |
| Scene | The catalog, the grid and the machines, which is all that a search may read. |
| **A blueprint** | |
| Pattern | A drawing that's been turned to one orientation. A *track* is its slices along one axis, and a *band* is one of its stretches there. |
| Run | Neighboring slices that look alike, so that only their total length shows. |
| Ink | One of a blueprint's sets of materials, by a number from 0 to 3, where 0 is air. |
| Template | The patterns and tables that blueprints share if they only differ in their materials. |
| Placement, fit | A pattern at some position and size. A fit is the same, packed so that it owns no memory. Its *rank* is what the priority goes by. |
| Match, misfit, budget | A misfit is a cell with a wrong material, and a match has none. A search's budget is how many it allows. |
| **Hulls** | |
| Hull | A box of 27 *parts*, each of one symbol: the inside, the faces, the edges and the corners. A *layout* is what sets one pattern apart from the others that have its hull. |
| Spur | A column that sticks out of a face, like a chimney. |
| Fitting | A cell that differs from the rest of its part, like a door. The *bare* hull is the one without them, and its *lenient* inks allow their materials too. |
| Slack | How many more misfits a bare hull may show than a placement with fittings has. |
| Gauge | The tables that one hull is searched with. |
| Seed, look | A seed is the part that the block in question is taken to be in. A look is one way that the blocks around it could be. |
| Beam, probe | A probe is a search from one seed. It sends a beam of 3x3 blocks each way, to find where the walls could be. *Sounding* stops there. |
| Shell | A hull that's been found in the world. It stands for all the placements that only differ in their spur or their fittings. |
| Mold | A pattern as a few boxes, or *pieces*, between *cuts* that move with its stretches. |
| **Searches** | |
| Screen | What the shortlist holds a survey against, to tell whether a method is worth a try. |
| Growing | Builds a box outward from one block, a slice at a time. It takes any blueprint. |
| Narrowing | Takes a whole set of placements, as a range for each cut of a mold, and drops it or halves it. |
| Hunt, plot | A hunt looks for a solid's best match in one place. When there are many they're merged into plots, one for each pattern and section. |
| Bid | A match that's waiting for its turn to form. |
| Scouts | They run the hunts and the narrowing for the roster, and bid with what they find. |

## The tests
| Tests | What they do |
|-|-|
| tests/random_play.tests | Compares small random blueprints and edits with a slow model that tries every size and orientation everywhere. After each edit it checks the events, their order and which of them are resizes, and it compares the machines and the near misses. It also builds part of a blueprint, and expects a hint that's no worse than finishing it. It only adds blocks to a machine, or only takes some away, and expects the same number. Other games unload, load and restart among their edits. |
| tests/limits.tests | Holds blueprints just inside and just outside each limit of the quick searches against the same model, and checks which search each gets. |
| tests/against_growing.tests | Compares the quick searches with the growing search, on large blueprints, on hulls with fittings, on rooms that are drawn at full size, on hulls and solids in thick ground, on machines that arrive a section at a time and on a short run of the benchmark's game. |
| core/narrowing.tests, core/near_miss.tests | Check that narrowing finds a machine that's built, and the same near miss as a hull's own search. |
| core/methods.tests | Checks which searches each kind of blueprint gets, for its edits and for its hints. |
| tests/building_site.tests, tests/unfinished.tests | Finish a machine in an empty world after batches, loads, unloads and restarts, often with a material that wasn't there before. The first does that for the generated blueprints of tests/random_play.tests and tests/against_growing.tests, and the second has examples. |
| tests/event_order.tests, tests/extremes.tests, tests/fittings.tests | Have examples of the events' order, the world's edges, a kiln that lacks its door and other cases that random games seldom reach. |
| tests/machines.tests, tests/near_misses.tests, tests/small_blueprints.tests | Have examples of forming, breaking and hints, of mirror images and cells that may be air, and of the messages for a refused load or save. |
| tests/houses.tests | Has examples of a house in the ground, and holds its save to the bytes that games already have. |
| tests/resizing.tests | Has examples of resizes, joins, cuts and other replacements, and resumes a save from before there were resizes. |
| tests/sleeping.tests, tests/saving.tests, core/saving.tests | Have examples of streaming and saving. They cut a save to every length, change each of its bytes to every other value, and forge saves whose checksums are right. |
| test/streaming.sh | Builds bench/streaming.stet, which holds a load and an unload to 1 ms at the median, and checks their events and the memory on the walk. |
| test/demo.sh | Runs the examples of streaming, saving and resizing. |
| test/readme.sh | Runs README.md's first example, and checks that it prints what's shown there. |
| test/hints.sh | Builds bench/hints.stet, which holds hints for three kilns and 240 generated hulls with fittings to 50 µs at the median, 500 µs at the 99th percentile and 5 µs in open air. Open hulls and frames with a chimney get twice the first two, and filled boxes and cages aren't timed. One run of a building has to meet the limits by itself, though one that misses may be repeated. It also compares the kilns' answers with the growing search's. |
| test/everyday.sh | Builds bench/everyday.stet, which checks the five everyday blueprints' events and holds them to the times in NOTES.md, and bench/kinds.stet, which times generated ones. There a kiln gets the house's times, and a hint for a hull with fittings gets 30 ms. |
| test/large.stet | Runs the largest cases through the built package, and unloads, saves and loads them. It resizes a kiln of 200 blocks each way, and 100,000 rails in one edit. |
| test/speed.stet | Holds distant near misses, the spoiling of many matches, batches and sections that go a block at a time to generous times. |

## Measured times
bench/play.stet plays a busy game with 50 blueprints, and prints a digest of its answers, which a change for speed has to leave alone. It loads two million blocks and 400 machines in 12 ms. Then 200,000 edits, with an owner asked for before each and 106,000 calls of `near_misses`, take 0.31 s. The world comes to about 6 MB. bench/main.stet times each call in a similar world. These are from one core of a shared AMD EPYC with AVX-512, and with only AVX2 the game takes about a sixth longer:

| Call | Median, µs | 99th percentile, µs |
|-|-:|-:|
| Placing a material that's in no blueprint | 0.06 | 0.07 |
| Placing a block of an unfinished machine | 0.3 | 2 |
| Placing a machine's last block | 3 | 10 |
| Resizing a kiln by its chimney | 3 | 6 |
| Breaking a machine | 1.5 | 12 |
| Digging through ground that a blueprint can use | 0.5 | 4 |
| `near_misses` within 2 changes, while building | 0.7 | 3 |
| `near_misses` at a machine that lacks 2 blocks | 3 | 9 |
| The same with 4 | 7 | 13 |
| The same with 8 | 17 | 31 |

bench/hints.stet builds hulls with fittings from the bottom up, and asks for the near misses within 8 changes after each block. These are from one core of a shared Xeon:

| Hull | Median, µs | 99th percentile, µs | Open air, µs |
|-|-:|-:|-:|
| A kiln with a door, or with a window too | 2 to 3 | 15 | under 1 |
| A hut with a doorway and a window | 3 to 5 | 25 | under 1 |
| The slowest closed box that it generates | 15 to 25 | 120 | 1 |
| The slowest frame or open box | 30 to 55 | 120 | 1 |

An edit of one of those kilns takes under 1 µs at the median, and 100 µs at the 99th percentile. With many fittings that slide, an edit can take tens of milliseconds. Registering a hull with fittings takes from 1 to 40 ms.

bench/streaming.stet streams the 774 sections of bench/play.stet's world in a shuffled order. Loading one takes about 80 µs at the median and 400 µs at the 99th percentile, and unloading one takes 3 and 20. Its 394 machines and 50 blueprints save as 21 KB. On a walk that keeps the last 500 sections loaded, the process has under 4 MB after 2,000 sections and after 100,000. The room that unloaded sections had is kept for later ones.

bench/everyday.stet times five everyday blueprints, and bench/kinds.stet generates more of each kind, up to 24 blocks each way. These are from one core of a shared machine:

| Blueprint | Call | The example | The slowest of its kind |
|-|-|-:|-:|
| A house with a sliding door, which may hold anything | An edit in stone ground | 10 µs | 0.4 ms |
| | Loading the section under a house | 0.1 ms | 15 ms |
| A room with a door, drawn at full size | Digging out a lone block | 10 µs | 30 µs |
| | A blast of 200 lone blocks | 0.15 ms | 1 ms |
| | Digging a brick off a brick floor | 10 µs | 20 µs |
| A kiln whose inside is drawn as spaces | Loading a section of solid brick | 0.1 ms | 0.15 ms |
| | An edit there | 10 µs | 0.12 ms |
| A box with a controller, which may hold anything | A hint on bare ground | 0.4 ms | 10 ms |
| A pad that isn't upright | An edit that moves half the pads in a cube of 48 | 7 ms | 70 ms |

README.md warns of the cases that cost much more. These are some further figures for them:
- With a fitting or a chimney buried in the ground, and hulls of up to 15 blocks each way, an edit near one takes up to 5 ms, and among a dozen up to 30 ms. At 24 blocks each way those are 0.15 s and 1 s.
- A hint for such a hull of 15 blocks each way takes up to 0.1 s among scattered ore, and up to 0.6 s near a buried machine.
- A blueprint that matches inside itself has every match kept, unless it's a quick solid or is molded, or the matches only differ in a spur. With pads of up to 32 blocks each way, a 40x40 floor takes 230 MB, and half a second to edit.
- While a blueprint that isn't quick is built, a hint within 2 changes can take hundreds of microseconds. A room of up to 32 blocks each way adds up to 0.1 ms to every such hint.
- Within 8 changes, the median for the kilns with fittings is up to 50 µs when they stand on ground of their walls' material.
- Without a limit on its changes, the hint that takes 10 s is for a hull of 24 blocks each way, with a few stray blocks on opposite sides.
