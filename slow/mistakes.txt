# Mistakes for plant_mistakes.py. Each has a heading, the code as it is (-), and the mistake (+).
# A heading is the file to change, what must catch it, and what goes wrong. The catcher is `prove`
# with a function's name, or `test` with the module whose tests to run.

# The first tests missed mistakes like these.

camera | test camera | the picture is framed for dawn alone
- for minute in day.changes() {
+ for minute in [0] {

camera | test camera | the picture leaves out a room's height
- spot.y + piece.kind.height + dip
+ spot.y + dip

scene | test day | a resident sets out while the mobile is held
- is_bridged and not is_held and
+ is_bridged and

goals | test goals | a bridge that nobody uses counts as riding the tilt
- not bridge.stands[0].state and not bridge.crossings.is_empty()
+ not bridge.stands[0].state

goals | test goals | a lean that's exactly at the limit fails
- report.steepest_degrees <= F64(degrees)
+ report.steepest_degrees < F64(degrees)

report | test report | a night in any cell counts as a night at home
- { room == resident.home }
+ { mobile.pieces[room].kind == :cell }

snapshot | test snapshot | residents jump from minute to minute
- x: blend(from.x, to.x, part)
+ x: from.x

names | test timeline | a tower's upper floor isn't called its belfry
- if floor.level > 0 {
+ if floor.level > 1 {

# The lift.

changes | prove with_piece | hanging a piece makes the kite stronger
- else return Mobile.of(mobile.lift,
+ else return Mobile.of(mobile.lift + 1,

changes | prove without_piece | taking a piece down makes the kite stronger
- Mobile.of(mobile.lift, kept)
+ Mobile.of(mobile.lift + 1, kept)

changes | prove with_setting | adjusting a piece makes the kite stronger
- Mobile.of(mobile.lift, pieces) catch
+ Mobile.of(mobile.lift + 1, pieces) catch

progress | prove Progress.mobile_for | a saved plan gets the largest kite
- draft.plan, lesson.lift)
+ draft.plan, 12_000)

sharing | test sharing | a link gets a kite of its own
- Lesson.visit.lift)
+ 99_000)

history | test history | Undo brings back another lesson's monastery
- ?.steps else undo.History<Mobile>.new()
+ ?.steps else @steps

# The ropes and the beams.

residents | prove whereabouts | someone halfway over still weighs on the room they left
- minutes * 2 < crossing_minutes
+ minutes * 2 <= crossing_minutes

snapshot | prove Snapshot.new | the loads on show are a minute early
- whereabouts(now.residents)
+ whereabouts(next.residents)

pose | prove resting_lean | every beam is level
- turning * full_lean / (total * 100)
+ 0 * turning / total

pose | prove resting_leans | a beam's two ends are swapped
- load_on(mobile, loads, :left(at)), load_on(mobile, loads, :right(at))
+ load_on(mobile, loads, :right(at)), load_on(mobile, loads, :left(at))

scene | prove Scene.next | the beams never move
- pose = if is_held { @pose } else { swung }
+ pose = @pose

residents | prove Scene.next | a hold is let go before its resident is across
- Resident { ..self, place: :crossing(passage, minutes + 1) }
+ Resident { ..self, place: :crossing(passage, minutes + 1), is_holding: false }

day | prove Day.new | the day stops while the beams are still swinging
- is_still = next.pose == latest.pose and next.residents
+ is_still = next.residents

# The bridges.

pose | prove Pose.new | a piece under a room hangs from its roof
- @spots[at].moved(0, holder.kind.height)
+ @spots[at].moved(0, 0)

bridges | prove Link.gap | a gap is measured from the middle of a room
- doorway(mobile, spots, @west, 1)
+ doorway(mobile, spots, @west, 0)

bridges | prove floors | every room has a floor too many
- for level in 0..piece.kind.floors {
+ for level in 0..piece.kind.floors + 1 {

scene | prove acted | two residents share a bridge if they go opposite ways
- other.place is :crossing(passage, _) and passage.link == link)
+ other.place is :crossing(passage, _) and passage.link == link and passage.is_eastward)

# The residents.

scene | prove Scene.at_dawn | a cell houses one too many
- for bed in 0..piece.kind.beds {
+ for bed in 0..piece.kind.beds * 3 / 2 {

scene | prove acted | nobody ever sets out
- if is_at_door and is_bridged
+ if is_at_door and number < 0 and is_bridged

scene | prove acted | the first in line stops short of the doorway
- passage.side(), ahead)
+ passage.side(), ahead + 1)

routes | prove exits_toward | the first way that's found is kept
- is some(known) and known <= way.effort + onward { continue }
+ is some(_) { continue }

day | prove Day.new | a quiet monastery sleeps through the bell
- if is_still and minute != office.begins {
+ if is_still {

bridges | test bridges | residents walk to a doorway that's far too high
- const hopeful_step = 260
+ const hopeful_step = 900

bridges | test bridges | residents don't walk to a gap that's just too wide
- const hopeful_reach = 560
+ const hopeful_reach = 400

scene | test day | with no way through, residents stay where they are
- exit = exits_toward(goals, known_ways,
+ exit = exits_toward(goals, known_ways.filter(way => way.effort == 1),

scene | test day | residents queue behind those who are bound for another doorway
- if is_nearer and intents[other] == intents[number] {
+ if is_nearer {

residents | test day | a resident steps off a bridge at the far side of the room
- in_line(mobile, floor, -passage.side(), 0)
+ in_line(mobile, floor, passage.side(), 0)

residents | test day | a resident in a belfry is drawn on the floor below
- .moved(at.x, at.y)
+ .moved(at.x, 0)

# The day's report, and the goals.

report | test report | the steepest lean ignores those to the left
- max(steepest, lean.abs())
+ max(steepest, lean)

report | test report | rooms that knock only after dawn are missed
- knocking_pieces(day.mobile, pose.spots)
+ knocking_pieces(day.mobile, day.scenes[0].pose.spots)

report | test report | a tower's height is taken for its neighbor's
- -neighbor.kind.height < drop < piece.kind.height
+ -piece.kind.height < drop < neighbor.kind.height

report | test report | stones never knock
- or neighbor.kind == :beam {
+ or not neighbor.kind.is_room() {

report | test report | a stone that dips into a walkway only after dawn is missed
- stones_in_walkway(day.mobile, pose.spots, link)
+ stones_in_walkway(day.mobile, day.scenes[0].pose.spots, link)

report | test report | a walkway's headroom is measured from the lower doorway
- min(west.y, east.y) - headroom
+ max(west.y, east.y) - headroom

report | test report | a stone knocks where a bridge only nearly stands
- pose.spots) { continue }\n      links.add(link)
+ pose.spots) {} else { links.add(link) }

report | test report | a crossing is charted on every bridge
- :crossing(passage, 0) and passage.link == link
+ :crossing(passage, 0) and passage.link.west.room >= 0

report | test report | those who come late to an office aren't counted
- day.scenes[office.ends]
+ day.scenes[office.begins + 60]

goals | test goals | one resident at an office is enough
- report.attending(office) == report.population
+ report.attending(office) > 0

goals | test goals | rooms may knock
- :keep_clear => report.knocking.is_empty()\n
+ :keep_clear => true\n

lessons | test lessons | meeting any one goal passes a lesson
- @goals().all(
+ @goals().any(

# The page.

stage | test stage | a rope's label shows half of its load
- {kilograms(load)}
+ {kilograms(load / 2)}

snapshot | test snapshot | the beams jump from minute to minute
- blend(now.pose.leans[at], next.pose.leans[at], part)
+ now.pose.leans[at]

clock | test clock | a day that strands someone comes round again
- @time = if @stranded > 0 {
+ @time = if @stranded > 9 {

snapshot | prove Snapshot.new | a bridge is drawn parting under its resident
- if drops_nobody { blended }
+ if drops_nobody or part > 0.0 { blended }

snapshot | prove minute_of | the minute on show is rounded up
- time.floor().to_int_clamped
+ time.ceil().to_int_clamped

bell | test bell | the bell sounds while it's switched off
-   if not @is_on { return }\n
+ \n

camera | test camera | the picture leaves out a beam's raised end
- F64(spot.y - rise)
+ F64(spot.y - rise * 0)

# The player's work.

changes | prove with_piece | inserting a beam resets every rope
- Piece { ..piece, hook }
+ Piece { kind: piece.kind, hook }

changes | test changes | taking a piece down resets every rope
- rehooked(piece, holder => new_positions
+ rehooked(Piece { ..piece, rope: 200 }, holder => new_positions

progress | prove Progress.record | saving drops the work of lessons that aren't passed
- draft => draft.lesson != lesson)
+ draft => draft.lesson != lesson and draft.is_passed)

replacing | test replacing | a link replaces a friend's copy without asking
- has_nothing_to_lose = sky.mobile
+ has_nothing_to_lose = sky.lesson == :visit or sky.mobile

replacing | test replacing | "Start over" doesn't ask
- if sky.mobile == @start or await
+ if sky.lesson == :old_house or sky.mobile == @start or await

history | test history | a sky's Undo is dropped as the player leaves it
- SetAside { mobile: sky.mobile, steps: @steps }
+ SetAside { mobile: sky.mobile, steps: undo.History<Mobile>.new() }

history | test other_tabs | Undo erases another tab's work in a sky that wasn't on show
- left.mobile == sky.progress.mobile_for(lesson)
+ left.mobile.lift == lesson.lift

history | test sessions | another tab's change to one sky ends the Undo of the rest
- left.mobile == sky.progress.mobile_for(lesson)
+ left.mobile.lift != lesson.lift

replacing | test sharing | a link replaces an unchanged copy of the last one without asking
- sky.mobile == sky.lesson.start() or
+ sky.mobile == @start or

replacing | test sharing | a link that's declined is the one to start over to
- "the one in the link") { return }
+ "the one in the link") { return sky.save_as_sent(sky.mobile) }

progress | prove Progress.record | a change to a friend's monastery counts as what was sent
-   is_passed = passes or
+   if lesson == :visit { @sent = plan_of(mobile) }\n  is_passed = passes or

progress | prove Progress.receive | a link keeps the last one's mark
-   @drafts.retain(draft => draft.lesson != :visit)\n
+ \n

progress | prove Progress.receive | a link clears every sky's work
- @drafts.retain(draft => draft.lesson != :visit)
+ @drafts.clear()

# Troubles.

troubles | prove troubles_of | an office that isn't a goal has its troubles listed
- if goals.has(:attend(office)) { troubles
+ if office == :sleep or goals.has(:attend(office)) { troubles

troubles | prove troubles_at | a trouble names only its first resident
- troubles[at].residents.push(number)
+ troubles[at].residents[0] = number

troubles | test troubles | the shortest trouble comes first
- -trouble.residents.size
+ trouble.residents.size

cutoffs | test troubles | a trouble's doorways are the closest across, and not straight
- gap.across * gap.across + gap.drop * gap.drop
+ gap.across

cutoffs | test troubles | a trouble's doorways needn't be near the room that's wanted
- joined_to(Destinations(mobile, office).rooms_for(resident.home), nearby)
+ Set.of(Destinations(mobile, office).rooms_for(resident.home))

destinations | test troubles | a trouble at night leads toward any cell
-   if office == :sleep { return Destinations { common: [] } }\n
+ 

snapshot | test snapshot | at a bell, a trouble is drawn for the next office
- office_at(minute - 1), resident
+ office_at(minute), resident

trouble_list | test trouble_list | a trouble stays highlighted once the clock has moved
- clock.minute != office.ends
+ clock.minute < office.begins

labels | prove clear_of | the troubles' figures only keep clear of the first
- not taken.any(other => other.overlaps(moved))
+ not (taken.size > 0 and taken[0].overlaps(moved))

# Suggestions.

suggestions | prove Search.try_next | a suggestion may lower the harmony
- @offices_kept >= present.offices_kept and
+ @offices_kept >= present.offices_kept - 1 and

suggestions | prove Search.try_next | a suggestion may trade one goal for another
- present.met.all(goal => @met.has(goal))
+ @met.size >= present.met.size

suggestions | test suggestions | a tie between suggestions goes to the last
- outcome.rank() > @rank_to_beat
+ outcome.rank() >= @rank_to_beat

suggestions | test suggestions | a suggestion puts offices before goals
- (@met.size, @offices_kept, -@excess)
+ (@offices_kept, @met.size, -@excess)

suggestions | test suggestions | a suggestion lessens a lean that's within the limit
- max(tenths - limit * 10, 0)
+ tenths - limit * 10

advice | test advice | a suggestion comes back with its monastery
- restart on sky.lesson, sky.mobile
+ restart on sky.lesson

advice | test advice | a suggestion comes back with its sky
- restart on sky.lesson, sky.mobile
+ restart on sky.mobile

advice | test advice | the search for a suggestion goes on after "Stop"
-   search.stop()\n
+ \n

# Copies.

changes | prove branch_of | a copy leaves out what hangs from its top piece's pieces
- and branch.has(holder)) {
+ and holder == top) {

changes | prove with_copy | a copy's top piece has the tray's rope
- return Piece { ..mobile.pieces[top], hook } }
+ return Piece { ..mobile.pieces[top], hook, rope: 200 } }

changes | test changes | a copy's pieces are taken to be next to each other in the link
- (originals.find(holder) else panic("its holder is copied too"))
+ (holder - top)

pickups | test workshop | a copy of a beam is offered hooks that are in use
- :copy_of(_) => mobile.free_hooks()
+ :copy_of(top) => hooks_for(mobile, mobile.pieces[top].kind)

pickups | test hand | only a copy's top piece is weighed as it's picked up
- :copy_of(top) => copy_burden(mobile, top)
+ :copy_of(top) => min(copy_burden(mobile, top), mobile.pieces[top].kind.burden())

hand | test hand | a copy that takes the last of the lift is refused
- pickup.burden(sky.mobile) > sky.mobile.spare_lift()
+ pickup.burden(sky.mobile) >= sky.mobile.spare_lift()

hand | test hand | a copy stays in hand when a suggestion is tried
- if source != sky.mobile
+ if source.pieces.size != sky.mobile.pieces.size

hooks | test hooks | a copied beam's preview has the tray's span
- if pickup is :copy_of(_) {
+ if pickup is :copy_of(0) {

inspector | test inspector | a copy's hooks are left scrolled away on a phone
- if hand.pickup is not none {
+ if hand.pickup is none {

motion | test motion | nothing swings under a copy of several pieces
- workshop.times_hung > @hangings_seen
+ workshop.times_hung < @hangings_seen

timeline | test trouble_list | the troubles' count is of residents, not lines
- trouble_list.listed.size.with_noun
+ trouble_list.listed.sum(it => it.residents.size).with_noun

# The controls.

inspector | test pointer | a slider's blur ends a drag
- if owns_trial() { trials.keep() }
+ trials.keep()

swipes | test swipes | a slanting swipe moves a slider
- @is_scrolling = can_scroll(event)
+ @is_scrolling = false

swipes | test swipes | a finger that stops the page coasting is a tap
- @top).abs() >= 1.0
+ @top).abs() >= 100.0

pointer | test pinches | a pinch loses what's in hand
- was_in_hand: hand.pickup,
+ was_in_hand: none,

pinches | test pinches | the zoom jumps if the first finger has moved
- event.id { @withheld = Finger.of(event) }
+ event.id { return }

pinches | test pinches | a finger that's lifted off the sky is still counted
-     @fingers.clear()\n
+ 
