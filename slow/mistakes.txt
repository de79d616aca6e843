# Mistakes for plant_mistakes.py. A line with = names a file in site/src, and the checks of which
# one has to catch each of its mistakes: tests to run, a file to prove, or a script in test/. A mistake
# has a title, the text to take out, and the text to put in.

= picture.stet: picture.tests, gallery.tests, attempt.tests, wall.tests
A mirror image isn't mirrored
  - { -1 } else { 1 }
  + { 1 } else { 1 }
The barn is turned the wrong way
  - rotate({shot.kick.tilt()})
  + rotate({-shot.kick.tilt()})
The picture is cut off at the bottom
  - field_height = field_bottom - field_top
  + field_height = field_bottom - field_top - 400.0
The pointer is read a meter too low
  - event.y * scale + field_top
  + event.y * scale + field_top + 100.0
The roof covers half of the barn
  - class="tiles" x={-half_length} y={@top} width={2 * half_length}
  + class="tiles" x={-half_length} y={@top} width={half_length}
The roof's shaded slope hangs over the approach
  - y="0" width={2 * half_length} height={-@top}
  + y="0" width={2 * half_length} height={@width}
The ball is drawn on top of the roof
  -   <rect class="walls"
  +   children()\n  <rect class="walls"
Lengthwise stripes cover half of the roof
  - stripe_gap..width / 2 by
  + stripe_gap..0 by
Crosswise stripes stick out past the wall
  - {-width / 2}v{width}
  + 0v{width}
A plain roof has a stripe
  - :plain => {}
  + :plain => path.add("M0 0L90 90")
The hidden stretch is drawn before the ball gets there
  - from={kick.entry()} to={min(until, kick.exit())}
  + from={kick.entry()} to={if until > kick.entry() { kick.exit() } else { until }}
The approach is drawn before the ball gets there
  - to={min(until, kick.entry())}
  + to={kick.entry()}
The trail runs on ahead of the ball
  - from={kick.exit()} to={until}
  + from={kick.exit()} to={if until > kick.exit() { until + 200.0 } else { until }}
The hidden stretch bends
  - points={kick.arc().points(from, to).map(coordinates)
  + points={kick.arc().points(from, to).map(point => coordinates(Point { ..point, x: point.x + max(0.0, 100.0 - point.y.abs()) / 4.0 }))
The ball rolls beside its trail
  - {coordinates(kick.point(at))}
  + {coordinates(kick.point(at) + Point { x: 30.0, y: 0.0 })}
The ball is too big for the roof to hide
  - r={ball_radius}
  + r={3.0 * ball_radius}
The farmhand faces the wrong way
  - rotate({@facing.round()})
  + rotate({-@facing.round()})
Half of the far wall is lit
  - class="far-wall" x1={-half_length}
  + class="far-wall" x1={0}
The ring is on the near wall
  - translate({spot},{-kick.half_width()})
  + translate({spot},{kick.half_width()})
The gap slants across the barn
  - x2={kick.exit_spot()} y2={@y}
  + x2={kick.exit_spot()} y2={-@y}

= picture.css: pixels.py
The roof can be seen through
  - .roof { transition
  + .roof { opacity: 0.6; transition
The roof doesn't lift
  - opacity: 0.12
  + opacity: 1
The stripes can't be seen
  - .stripes { stroke: #f7dfc4;
  + .stripes {
The approach can't be seen
  - fill: none; stroke: #fffdf5;
  + fill: none;

= stage.stet: picture.tests, attempt.tests, play.tests
The roof is open while the player aims
  - stage is :emerging(_) | :revealed(_)
  + stage != :approaching
The ring isn't mirrored
  - spot={shot.flip(spot)}
  + spot={spot}
The gap isn't mirrored
  - spot={shot.flip(mark)}
  + spot={mark}
The ball vanishes once it's out
  - if stage is :revealed(_) { <Ball kick={@kick} at={ball}/> }
  +
The ball stays in sight over the roof
  - if stage is :revealed(_) { <Ball
  + if stage != :approaching { <Ball
A miss to the left is always spot on
  - verdict(miss.abs())
  + verdict(max(miss, 0))

= playback.stet: picture.tests, attempt.tests, playback.tests
The player is asked before the approach is over
  - shot.kick.entry() + out_of_sight
  + shot.kick.entry() - out_of_sight
The ball peeps out from the roof of a steep barn
  - out_of_sight = 80.0
  + out_of_sight = 40.0
A mark is taken during the approach
  - if @stage != :aiming { return }
  + if @stage != :aiming and @stage != :approaching { return }
The ball stops at the far wall
  - await @roller.roll_to(shot.kick.rest())
  +
The ball is gone in a flash
  - ball_speed = 0.85
  + ball_speed = 8.5
A tab that was hidden skips the approach
  - min(now - last_frame, 100.0)
  + (now - last_frame)

= wall.stet: wall.tests
A scroll places the ring
  - on.pointercancel={@aim.cancel_touch()}
  + on.pointercancel={@aim.lift()}
A click on the grass lets the ball out
  - and not is_stray
  + and (is_stray or true)

= attempt.stet: app.tests
The saved mark is on the wrong side
  - on.mark(spot)
  + on.mark(shot.flip(spot))

= finale.stet: finale.tests
The captions are on the wrong kicks
  - if version == :real { @shot.exit_spot() }
  + if version != :real { @shot.exit_spot() }
The far half is slid the wrong way
  - translate({@slide},0)
  + translate({-@slide},0)
The roofs are off during the question
  - var are_roofs_off = false
  + var are_roofs_off = true
The final ball isn't at the end of its trail
  - at={kick.rest()}
  + at={kick.exit()}
The final approach is cut short
  - from={kick.start()}
  + from={kick.entry() - 300.0}
The final path under the roof stops halfway
  - from={kick.entry()} to={kick.exit()}
  + from={kick.entry()} to={0.0}
The prediction ignores the chosen curl
  - live shot = example(@setup)
  + live shot = example(Setup { ..@setup, curl: :straight })
The question is asked about the wrong roof
  - eye.worst_roof()
  + :plain
A double click answers the question
  - (@is_asking and @is_settled)
  + (@is_asking and (@is_settled or true))
A small illusion is never asked about
  - least_visible_gap = 15
  + least_visible_gap = 100
The ending's margin ignores the chosen barn
  - margins.for_kick(@shot.kick)
  + margins.for_kick(example(first_setup(eye)).kick)
It's never too soon to tell
  - none if is_too_soon =>
  + none if is_too_soon and is_asking =>

= gallery.stet: gallery.tests
A pair's mirrored mark isn't mirrored
  - @shot.flip(pair.mark(is_mirrored))
  + pair.mark(is_mirrored)
A pair's roofs are on
  - is_open={true}
  + is_open={false}
A pair's ball is at its start
  - at={@kick.rest()}
  + at={@kick.start()}
A thumbnail is mirrored
  - pair.shot(false)
  + pair.shot(true)

= report.stet: report.tests
A bar starts at its end
  - min(@zero, @end)
  + @end
The zero line leans
  - x2={percent(@zero)}
  + x2={percent(@end)}
Every dot is at the mean
  - scale.percent(pull)
  + @end + 0.0 * pull
The chart of widths shows the angles
  - bars={findings.by_width}
  + bars={findings.by_slant}
The wrong bars are hollow
  - class.hollow={bar.is_hollow()}
  + class.hollow={not bar.is_hollow()}

= findings.stet: findings.tests
Curl and stripes are blamed on the walls
  - eye.evened_pull(pair)
  + pair.pull() + 0.0 * eye.curl_missed

= findings.stet: finale.tests
A margin of 50 cm counts as narrow
  - margin >= 50
  + margin > 50

= eye.stet: eye.tests
The scatter forgets the mean habit
  - readings.size - 5
  + readings.size - 4
A margin leaves out the doubt about the curl
  - curl * curl / curl_left(@roofs)
  + 0.0 * curl
A gap that equals its margin is more than chance
  - abs() <= F64(margin)
  + abs() < F64(margin)

= playback.stet: blind.tests
A blind kick is let out
  - if kind == :blind { mark_blind
  + if kind == :blind and spot > 900 { mark_blind
A double click skips a blind mark
  - blind_pause = 600ms
  + blind_pause = 300ms
A blind mark's ring can still be moved
  - | :pausing(spot) | :marked(spot) => spot
  + | :pausing(spot) => spot

= stage.stet: blind.tests
The roof lifts after a blind mark
  - stage is :emerging(_) | :revealed(_)
  + stage is :emerging(_) | :revealed(_) | :marked(_)

= results.stet: results.tests
The ending outlasts the choice of rounds
  - key={@only}
  + key={@only == :ordinary}
The ending takes the focus from the choice
  - @has_chosen = true
  + @has_chosen = kind is not none

= score.stet: score.tests
A round's margin is that of one roof
  - for_mean(kicks)
  + for_kick(kicks[0])
A change that equals its margin is more than chance
  - F64(@size), @margin)
  + F64(@size), @margin - 1)

= history.stet: history.tests
Only a listed round is compared
  - <Comparison rounds={rounds}/>
  + <Comparison rounds={rounds[rounds.size - @count..]}/>

= gallery.stet: history.tests
The gallery keeps a pair from another round
  - key={round.number}
  + key={round.kind}

= finale.stet: finale.tests
The close-ups are framed differently
  - spot={expected}
  + spot={(exit + expected) / 2}

= picture.stet: finale.tests
A wide gap runs out of its close-up
  - + 70.0)
  + - 70.0)

= finished.stet: finished.stet
Rule: blind rounds always count
  - round => only is none or
  + round => only is none or round.kind == :blind or

= notebook.stet: notebook.stet
Rule: the tally is given a blind round's misses
  - :blind => none
  + :blind => some(round.shot(turn).miss(round.marks[turn]))

= arc.stet: arc.stet
Rule: the ball never moves
  - ahead = progress / (1.0 + half_turn * half_turn)
  + ahead = 0.0 * progress
Rule: a stretch has no points
  - List.filled_by(steps + 1,
  + List.filled_by(0 * steps,

= kick.stet: kick.stet
Rule: the ball goes straight on under the roof
  -   @arc().at(progress)
  +   if progress > 0.0 { Arc { ..@arc(), curvature: 0.0 }.at(progress) } else { @arc().at(progress) }
Rule: a kick curls the wrong way
  - curvature = F64(@setup.curl.sign)
  + curvature = F64(-@setup.curl.sign)
Rule: the approach ends under the roof
  -   @crossing(@half_width())
  +   @crossing(150.0)

= fairness.stet: fairness.stet
Rule: an approach may start off the field
  - point.y > kick.half_width() and is_on_field(kick.on_field(point))
  + point.y > kick.half_width()
Rule: a curl needn't bow enough
  - least_bow = 2.0 * ball_radius
  + least_bow = ball_radius

= notebook.stet: notebook.stet
Rule: no mark is ever taken
  - if @cue() == cue { @rounds[
  + if @cue() == cue and cue.turn < 0 { @rounds[
Rule: a new method takes a round back
  - pub fn Notebook.cue(self)
  + pub fn Notebook.undo(edit self) { _ = @rounds.pop() }\n\npub fn Notebook.cue(self)

= pair.stet: pair.stet
Rule: the pull has the habit in it
  - half(@twice_pull())
  + half(2 * @miss(true))

= eye.stet: eye.stet
Rule: the fit is given the habit too
  - pull: pair.pull() }
  + pull: pair.pull() + pair.habit() }
Rule: a margin changes with the habit
  - pair.habit_beyond(pairs[0])
  + pair.habit().abs()
Rule: the kick that looks right is slid the wrong way
  - F64(kick.exit_spot()) - @pull(kick)
  + F64(kick.exit_spot()) + @pull(kick)

= app.stet: app.stet
Rule: the marks are erased after a no
  - if await dialog.confirm(
  + if not await dialog.confirm(

= app.stet: saving.tests
The results outlast the notebook that they're of
  - key={game.notebook}
  + key={game.notebook.rounds.size}

= game.stet: app.stet, saving.tests
Rule: a new round begins in a blank notebook
  - @desk.begin(saves.read(), round)
  + @desk.begin(:inherited(notebook.Notebook()), round)
Rule: moving on writes to storage
  - pub fn move_on() { @answered = none }
  + pub fn move_on() { @answered = none; _ = Storage.set(:local, "barn-notebook", none) }
Rule: a mark is saved over another tab's newer ones
  - @desk.mark(saves.read(), cue, spot)
  + @desk.mark(copy @desk.known_save, cue, spot)

= game.stet: damaged_save.tests
A mark covers up a damaged save
  - if not @desk.is_ahead { return }
  +

= saves.stet: damaged_save.tests, saving.tests
A damaged save brings back older marks
  - is some(text) { return
  + is some(text) and text.ends_with("}") { return
An earlier version's damaged save goes unmentioned
  - if @inherited.is_unreadable { none }
  + if @inherited.is_unreadable { Notebook() }
Erasing leaves no blank save to hide an older one
  - storage_key, json.encode(Notebook()))
  + storage_key + ".blank", json.encode(Notebook()))

= desk.stet: damaged_save.tests
A new round covers up a damaged save
  - (was_told or not @is_save_lost())
  + (was_told or @is_save_lost() or not @is_save_lost())

= desk.stet: desk.stet
Saving: a refused mark isn't counted
  - @unsaved_count += 1
  +
Saving: the warning goes though the write was refused
  - if read_back != :newer(json.encode(@notebook)) { return }
  +
Saving: marks are dropped without a word
  - if @unsaved_count > 0 { return @unsaved_count }
  +

= saves.stet: full_storage.tests
Saving: an erasure that changes no storage reaches no other tab
  - BroadcastChannel(erasure_channel).post_message(none)
  +

= game.stet: full_storage.tests
Saving: a dropped kick is stuck on its answer
  - @interruptions += 1
  + @interruptions += 0

= sheet.stet: sheet.stet
Table: a blind round's answers can be downloaded early
  - has_answers = round.kind == :ordinary or
  + has_answers = round.kind == :ordinary or turn == 0 or
Table: a finished blind round has no answers
  - or round.next_turn() is none
  +
Table: a pair is named for the wrong kick
  - min(turn, twin(turn)) + 1
  + turn % 9 + 1
Table: the ball isn't mirrored
  - { shot.exit_spot() }
  + { shot.kick.exit_spot() }
Table: the pull is the habit
  - pair_at(round, turn)?.pull()
  + pair_at(round, turn)?.habit()

= sheet.stet: sheet.tests
Table: lines end in a carriage return too
  - line_ending: :lf
  + line_ending: :crlf
Table: a pull loses its half
  - to_fixed(1)
  + to_fixed(0)
Table: mirrored is the wrong way round
  - { "yes" } else { "no" }
  + { "no" } else { "yes" }

= app.stet: download.tests
Table: it's offered before there's a mark
  - game.notebook.mark_count() > 0
  + not @is_new_player

= wall.stet: download.tests
Table: the first arrow after a download is lost
  - @passed_step = step
  + _ = step
Table: an arrow on the results is kept for the next kick
  - is some(step) and has_wall()
  + is some(step) and page.exists("main")

= history.stet: history.tests
The list of rounds has no stop for Tab
  - aria-label="Rounds" tabindex="0"
  + aria-label="Rounds"
