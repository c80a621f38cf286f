# Doors, Stairs and Smoke

A game in one web page, drawn in HTML and SVG. A kitchen is alight in a six-floor apartment house where sixteen people are asleep. You have three firefighters, one hose, the engine's ladder and three minutes, and every door or window that you open changes where the smoke goes.

Click a room, a door, a window or the roof hatch, and choose an order: knock, shout up, guide people down, lay hose, raise the ladder, open or shut. The clock waits while you choose, and the picture shows what that order would do to the smoke. Orders go to whoever is freest of those who can get there, unless you pick a firefighter. It can all be played from the keyboard, and the ? button has the rest.

There are four calls. Each has a star for getting everyone out, one for letting nobody be hurt, and one for putting the fire out in time. A call ends when the house is empty and the fire's out, or after three minutes. You then see everyone's path and the rooms that you saved, and can replay it. Your best stars are kept in the browser.

    stet run --watch                  # serves it at http://127.0.0.1:8080
    stet prove --thorough             # proves the claims
    stet test --thorough --scripts    # runs the tests, some of them in Chromium
    stet release                      # writes the site to site/dist

It's written in Stet, whose pages are experimental. It has only been tried in Chromium. It's a toy, and no guide to what to do in a real fire.

## The rules, and how they're checked

The page can only start a game, move it on by a tick (a fifth of a second), give an order and take one back. Those are `Game.new`, `Game.tick`, `Game.give` and `Game.cancel`, and the claims in game.stet are about them, for any orders in any sequence.

These are only tested, whichever rule they touch:
- **That the game never hangs or stops with an error.** That's proved just of a resident's choice and of the search for a route.
- **That the crew carry an order out, and how long it takes.** The proofs only say what the crew can't do, and what follows when they finish.
- **Which routes are open to someone, and how risky each seems.** The proofs take both from the game's own code. So it's proved that people take the best route on offer, but only tested that the stairs are on offer.
- **The page's clock, menus, forecasts, radio and drawing,** apart from calling a door shut and the smoke in a guide's note.

Someone "knows of flames" in a place if it was in flames when they last saw it or were told of it, even if it has been put out since.

**Smoke moves only through openings.**
- Proved: in each tick of a game, whatever anyone does in it, a room that isn't burning gains or loses just the smoke that passed through its openings, and each of those was open. A room whose openings are all shut has no smoke drift in or out. All that the fire has made is somewhere, indoors or out. Whoever is in a doorway has that door held open. A door's menu says "Shut" just when no smoke can pass it, and a firefighter only calls one in as shut then.
- Only tested: that smoke does move, which way it goes and roughly how fast, how much a fire makes, and that a door goes back to how it stood. So tests alone show hot air rising, a propped door spoiling the stair above, and the hatch clearing it.

**A hose has a fixed number of lengths, and holds open every door that it passes through.**
- Proved: the hose is one unbroken line from the street, and its laid and spare lengths always come to seven. Every door on that line is open, and shutting one is refused. It's only laid or taken up a length at a time, by a firefighter who's at the nozzle and walks that length. A room is only put out by a firefighter at the nozzle, who's in that room, or next to it with the door between them held open.
- Only tested: that it's laid where you said, that what's in reach is sprayed, and that smoke comes through a door that's held open for the jet.

**Residents take the safest route they know, or shelter and signal from a window.**
- Proved, of the choice: when a resident decides to leave, no route that they know is less risky. One who shelters heads for their own bedroom by the safest route that they know, and knows of no way out that seems as safe as waiting there. Only someone who knows no way to either place stays put. Nobody chooses a route through flames that they know of. Thicker smoke always makes a step riskier.
- Proved, of a whole tick: everyone who's awake, inside, not overcome, between steps and without a guide does as they choose, though one who's waiting may put that off until the next whole second. Without a guide, nobody sets off on any other route, or into a room that's alight or into a neighbor's flat. The frail never set off alone by stairs, a ladder or a window, though they finish a step that a guide began.
- Proved, of what they know: between steps, they see the truth about where they stand, what's through each open door or opening, whether there's a fire next door, and from a landing the whole stair. They see nothing else but the engine's ladder, and nothing while they're being guided. They remember it until they look again or are told. One who hears a knock learns how every room stands. Everyone but the frail knows any fire escape that they've set foot on. A fire escape is in flames just when its window is open and flames fill more than three tenths of the bedroom.
- Only tested: that thick smoke makes anyone turn back and shelter, that the plan of the house is right, who knows the fire escape at first, when they wake, who hears a knock, what they do to their doors and windows, and the signaling itself.

**Flames drive people to the fire escape.** Anyone but the frail who is in a bedroom while it's alight knows the fire escape for the rest of the call, and then chooses as ever. They learn nothing else by it. Neither smoke nor flames in the next room teach them, so a knock or a shout still matters. Whoever has no fire escape outside, or knows of flames anywhere on the way down it, and knows no other way out, goes on signaling.
- Proved: a tick in a burning bedroom teaches the fire escape to anyone but the frail, and a tick anywhere else doesn't. It tells them nothing of how any place stands. The only other ways to learn it are a knock, a shout and a guide, and nobody forgets it.
- Proved: on each whole second, nobody who can climb, and is awake, not overcome and unguided, is left standing in a burning bedroom beside a fire escape, unless they know of flames between there and the street. They've set off, by that or by a route that seems safer.

**A shout from the street sends those who are signaling down the fire escape.** It changes nothing for anyone who isn't signaling from that window.
- A bedroom that has a fire escape offers it, and so does its window, while someone who can climb is signaling there. The frail and the overcome can't climb.
- The firefighter goes to the street and shouts for three seconds. Canceled before that's over, it does nothing.
- Whoever is then signaling there, and can climb, knows the fire escape from then on, and sets off down it within a second. The firefighter says who's coming, or that there's no answer.
- It wakes nobody, says nothing of how the house stands, and doesn't count as being guided. So they may meet flames further down, and turn back.
- They still take the safest route that they know. Someone who knows of flames on the way down goes on signaling, and someone who has just learned that the stairs are safer takes those. The firefighter says so instead, and the first is an alarm. A guide or a knock that reaches them before they've set off can still change that.
- Proved: shouting changes nothing in the house, and nothing for any resident until the shout is over. Then whoever is signaling from that bedroom, and is neither frail nor overcome, knows the fire escape. Nothing else about them changes, and nothing at all about anyone else. On the way down to the street, a firefighter opens doors and wakes sleepers as on any walk.
- Proved: on each whole second, nobody who knows the fire escape, and is awake, not overcome and unguided, is left standing in a bedroom beside one, unless they know of flames between there and the street.
- Only tested: that the shout lasts three seconds, that it's the fire escape that they then take, and that each call, left alone or fought by one plan with no shouts and no ladder orders, plays as it did before there were any.

**Flames don't burn those who have climbed below them.** Whoever has started down one of a fire escape's ladders, alone or guided, takes no harm until they reach its foot. Flames on a platform still bar the way, and harm anyone who arrives there, stays there or leaves it any other way.
- Proved: nobody is harmed on the way down a fire escape's ladder or the engine's rungs. Anyone else who's on a platform, even in the tick that they reach it, is harmed just when it's in flames.

**Whoever is stranded calls for help.** That's anyone who's awake, not out, not overcome, between steps and without a guide, and who stays put because they know no way to the street or to their own bedroom. Nobody climbs in at a neighbor's window alone, so that includes someone on a fire escape with flames below and no way home.
- They wave where they stand, until a guide takes them, they're overcome, or they learn of a way and take it. Calling opens and shuts nothing, and doesn't ease the smoke.
- The driver calls it in as an alarm within a second, and again only if they stop and are stranded anew. Those who begin at the same moment in the same place share one message.
- The roll call counts them as "waiting for help". If they're still calling at the end, the final table says "calling for help".
- Proved: on each whole second, everyone who's awake, not out, not overcome and unguided is on the move, or else is calling for help if they're stranded, and signaling from their own bedroom if they aren't. Whoever is calling stands still, touches no door, and counts as "waiting for help".
- Only tested: that the overcome fall silent, and that calling doesn't ease the smoke.

**The engine's ladder reaches the 4E, 5E and 6E windows.** It never moves while anyone is on it, and nobody gets on it unless it's serving a window. Nobody passes through one of those windows except by the ladder that's serving it, and the window is open while they do. Every rule about residents holds on it too.
- A firefighter works it from the street, at a floor in two seconds, from wherever it is. It serves a window from when that order finishes until it next moves, so one that's stopped part way serves none. Raising it opens nothing and wakes nobody.
- While anyone is on it, or passing through its window, the order waits, and the firefighter says so once. It doesn't wait for anyone who has gone inside.
- Climbing it is two steps: the window, and the rungs, which take a resident two seconds a floor. The top has fresh air, and is in flames just when a fire escape there would be. No hose goes up it.
- Whoever has started down the rungs takes no more harm, even if the top catches behind them.
- Residents know of it only while they're in the bedroom that it serves, or on it. The frail need carrying, and are stranded if they're left at the top.
- The crew use it whenever it's their quickest way, and one who's left on it with no orders climbs down.
- Anyone in those three flats, or on the ladder, can be guided by it. A guide who's sent that way, and has no party yet, waits in the street while someone else has an order to raise it to that person's flat. Nobody counts as cut off while it gives a way, though while it's only on order the offers by the stairs and the fire escape may still say so.
- Proved, for any orders: a resident or a firefighter is at its top, on its rungs or in one of those three windows only while the ladder is at that very window, and serving it. A window is held open for whoever is in it. While it moves, it serves no window and nobody is on it. It moves no faster than a floor in two seconds, and only while a firefighter stands in the street. The hose never goes up it or through those windows.
- Proved, of residents: whenever one has a choice to make, they know of it just if they aren't frail, and are in the bedroom that it serves or at its top. A knock doesn't tell them. The top is in flames just when a fire escape there would be. Nobody on the rungs is harmed. What's proved of how residents choose a route covers the ladder too.
- Proved, of the crew: one who has no orders doesn't stay at the top.
- Only tested: that raising it opens nothing and wakes nobody, that the crew take it when it's quickest, and a guide's waiting.

**A guide's note never gives less smoke than there then is anywhere on the way ahead.** It counts every place that's still ahead of them, including one that they're stepping into, and leaves out the one that they're starting from.
- Proved: a note that says "Clear all the way", or gives a figure, gives no less smoke than there is in the place that they're stepping into, or anywhere on the route that's found from there by that way.
- Only tested: that it gives no more than the worst of those, and that the dotted line and the guide go by that same route.

**While the flames and the engine's ladder stay as they are, a guide never brings a party to the same place twice.** That's for as long as the same places are in flames, and the ladder serves the same window or still none. Short of that, a guide plans afresh at every step, by the smoke as it then is.
- A guide looks at the flames and the ladder between steps. If either has changed, the party may go back anywhere, even along the step that it has just taken.
- A party begins where its guide meets it, and lasts as long as the order. So a new order may take people back the way they came.
- Proved: no step that a guide takes with a party leads to a place that it has set off from since the guide last found the flames or the ladder changed. That never leaves them without a way out, if there is one.
- Only tested: that a guide whose safest route doesn't lead back takes it, and that a change or a new order lets them turn back.

**Every resident is always accounted for.**
- Proved: the roll always has the same sixteen people, each with unbroken tracks from their own bed to where they are. Tracks only grow, by the step that was under way. Whoever is out stays out, and comes to no more harm. Harm is never undone. The roll call's counts add up to sixteen, and someone counts as out just when their tracks end in the street.
- Proved: whoever follows a guide is beside one of the three firefighters, step for step. Someone who's overcome finishes the step that they're on, and after that only moves when a guide carries them. A guide carries the frail too. A guide who has a party only calls that order finished, or gives it up, in the street, or where every way out leads into flames or needs the ladder at a window that it isn't serving.
- Only tested: that smoke and flames do harm, and how fast, and that a guide finds people and gets them out.

**An order that's left to the crew never goes to someone who can't get there while another can.** It goes to the freest of those who can get to the work just then, and of those the nearest. If nobody can, it goes to the freest of all. Whoever you pick gets it regardless.
- A door can be worked from either side. A guide has to reach where the person's step ends, but one who's to wait for the ladder need only reach the street. That includes the firefighter who's to raise it first.
- Proved: an order goes at the end of the list that you picked. Otherwise it goes to someone who has a way to the work, if anyone has, and none of those had a shorter list. If nobody has, it goes on a list that's shortest. A way meets flames only where the hose lies, and needs the ladder only where it is.
- Only tested: where each order's work is, and that the nearer of two is sent.

**Orders and stars.**
- Proved: an order replaces any older order about the same thing, and no other. Taking one back removes just that one. Neither moves anyone or changes the house.
- Proved: a call is over just when three minutes are up, or everyone's out and no room is alight, and then a tick changes nothing. Each star's goal is met just when it should be: everyone is in the street; nobody has taken enough harm to count as hurt; or no room is alight, and the flames have left as many rooms as the call asks. A room that they've reached never counts as saved again.
- Only tested: how the fire spreads, and counting and saving the stars. Tests also win each call with three stars, and check that doing nothing wins none.

**The buttons fit any screen from 320 pixels wide up.** With touch or without, paused or not, the clock, its buttons and the zoom buttons are whole and uncovered, and the panel doesn't scroll sideways. On a touch screen those buttons are at least 44 pixels each way.
- The panel goes back to its top when a call begins, ends or is started over. Where the picture is narrow, the "Paused" notice is at its foot.
- Only tested, in Chromium, at fourteen sizes.

## Where the brief was silent

- A shut door stops all smoke, until it burns through. The air shafts between the kitchens can't be shut, and fire climbs them too.
- A door that someone walks through is open while they pass, and then goes back to how it stood. The hasty leave their own doors open, and a resident who climbs out of a window leaves that open.
- Residents know only what they've seen or been told. A knock wakes a flat, tells it how the whole house stands, and points out the fire escape. They can't enter someone else's flat without a guide.
- The west fire escape serves every floor, and the east one stops at the third.
- Nobody dies. Smoke hurts people and then overcomes them, and after that they have to be carried.
- Someone who's led onto a fire escape knows it from then on, and can go on alone if their guide is called away. The frail can't.
- A guide is sent for one household, and takes along anyone else who's met on the way. A household that's left to itself stays together.
- A guide takes the way that was ordered wherever they can. While flames bar it, they take the safest that's left, which may go back in at a window.
- A menu says that someone is cut off when none of the crew could get to them, or no way leads out from there but through flames.
- A room is saved if the flames never reached it, even if smoke has stained it. The stair is stone, and isn't one of the 36 rooms.
- A new order about a door, a person, the hose or the ladder replaces any older one about the same thing. A second shout to a flat replaces the first, and leaves a knock there alone.
- An order to raise the ladder to the window that it's serving needs no move, so it ends at once, whoever is on it.
- The flat that a guide waits for the ladder to reach is the one that the person is in or just outside, or else their own. A guide who can't get to the street waits where they are.
- "I can't move the ladder until it's clear" is called in as an alarm, since someone may need fetching.
- The engine parks at the east end, so that its ladder rises clear of the fire escape. A menu that would hide a route down the ladder opens beside the house.
- As on any step, someone who's climbing down the rungs or a fire escape's ladder counts as being at its top until they reach its foot, though nothing at the top harms them.
- A forecast sets the doors as the order would leave them, with any door that the jet needs or already has held open, and runs the fire on for 20 seconds with nobody moving and no water. It leaves out other orders that are still to be carried out.

## The code

It's all in site/src.

| Where | What |
|-|-|
| rules/ | The game, with no vars or views. Start at house.stet and game.stet. A `spec fn` only words a claim, and never runs. air.stet proposes drafts in floating point, and smoke.stet, which is proved, moves the smoke |
| session, command, replay, records, keys | The page's state |
| picture/ | The cutaway |
| panel/ | What's beside it, and the menu of orders |

The page uses Stet's look, icons, menus, dialogs, tooltips, shortcuts, extra/zoomable and extra/data_table. It leaves these:
- **Toasts,** since the radio's messages have to stay while the game is paused, and would cover the house.
- **Tabs,** for choosing a call, since each call is a card with its own story and stars.
- **extra/data_table, for the roll call,** which is a plan of the house and not a list of records.
- **extra/panes,** since the picture just takes all the room that the panel leaves.
- **widgets/list_keys,** since the arrows move in two dimensions, among shapes of different sizes.
