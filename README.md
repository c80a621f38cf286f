# Doors, Stairs and Smoke

This is a game about where smoke goes. A kitchen is alight in a six-floor apartment house where sixteen people are asleep, and you direct the fire crew. You have three firefighters, one hose, the engine's ladder and three minutes. Every door or window that you open changes the smoke, so the hose that puts the fire out can also spoil the stair for everyone above it.

It's a toy, and no guide to what to do in a real fire. It's one web page, drawn in HTML and SVG and written in Stet, whose pages are experimental. It has only been tried in Chromium.

## Playing

Run this in the project's folder, and open http://127.0.0.1:8080.

    stet run --watch

Choose one of the four calls. Click a room, a door, a window or the roof hatch, and choose an order from its menu. The clock waits while you choose, and the picture shows what the order would do to the smoke. Orders go to whoever is freest, unless you pick a firefighter. It can all be played from the keyboard, and the ? button says how.

A call has a star for getting everyone out, one for letting nobody be hurt, and one for putting the fire out in time. Afterward you see everyone's path and the rooms that you saved, and can watch a replay. Your best stars are kept in the browser.

### A first call

Each flat is named for its floor and side, so 2E is on the second floor, at the right. Going outward from the stair, it has a hall with its name on the wall, a kitchen and a bedroom.

1. Click **The chip pan**, then **Take the call**, and then **Pause** at once.
2. Click **Ruiz**, in the panel.
   - Click the burning 2E kitchen, and choose **Lay hose by the stairs**.
   - Click the 4E bedroom, and choose **Guide Mr. Okafor by the stairs**.
3. Click **Novak**.
   - Click the roof hatch, at the top of the stair, and choose **Open it**.
   - Click the 6W hall, and choose **Knock at 6W**.
   - Click the 6E bedroom, and choose **Guide Greta by the stairs**.
4. Click **Chen**.
   - Click the 3E bedroom, and choose **Guide Walter by the fire escape**.
   - Click the 2W bedroom, and choose **Guide Mrs. Alvarez by the fire escape**.
   - Click the 1W bedroom, and choose **Guide Otto by the fire escape**.
5. Click **Skip to the end**, the second icon after **Resume**, and then **Skip**. Or click **Resume**, and watch.

Otto is out at 1:28, and the call ends at 1:37 with three stars and "A textbook job". All sixteen are out, nobody is hurt, and 35 of the 36 rooms are saved. If the clock ran for a second or two before you paused, those times are a little later, and the stars are the same.

## What's proved, and what's only tested

The page can only start a game, move it on by a tick (a fifth of a second), give an order and take one back. Stet's prover checks the rules of those four for any orders in any sequence. These are the main things that it proves:

- Smoke moves only through openings that are open, and none is ever lost.
- The hose is always seven lengths, and every door that it passes through is open. Nothing else puts a room out.
- A resident who leaves alone takes the safest route that they know, and one who's awake and doesn't leave makes for their own window, or else calls for help.
- Every resident is always accounted for, and whoever is out stays out.
- The engine's ladder never moves while anyone is on it.
- An order that's left to the crew goes to someone who can get to the work, if anyone can.
- Each star's goal is met just when it should be.

These are only tested, whichever rule they touch:

- **The game never hangs or stops with an error.** That's proved just of a resident's choice and of the search for a route.
- **The crew carry an order out, and take the right time over it.** The proofs only say what the crew can't do, and what follows when they finish.
- **The right routes are open to someone, and seem as risky as they should.** The proofs take those, and the plan of the house, from the game's own code. So it's proved that people take the best route on offer, but only tested that the stairs are on offer.
- **Smoke and fire spread, and do harm, as they should.** Tests alone show hot air rising, a propped door spoiling the stair above, and the hatch clearing it.
- **The page shows the game truly.** That covers its clock, menus, forecasts, radio, drawing and saved stars, apart from calling a door shut and the smoke in a guide's note.

Tests also win each call with three stars, check that doing nothing wins none, and play the call above click by click.

    stet prove --thorough             # proves the claims
    stet test --thorough --scripts    # runs the tests, some of them in Chromium
    stet release                      # writes the site to site/dist

## The rules

Whatever follows **Proved** in an item is proved, within the limits above. Everything else here is only tested.

Someone is *on their own* if they're awake, not out, not overcome and without a guide. They *can climb* unless they're frail or overcome. They *know of flames* in a place if it was in flames when they last saw it or were told of it, even if it has been put out since. Whoever is taking a step counts as being where it began.

### Smoke, fire and doors

- The west fire escape serves every floor, and the east one stops at the third. The stair is stone, and isn't one of the 36 rooms.
- A shut door stops all smoke, until it burns through. The air shafts between the kitchens can't be shut, and fire climbs them too.
- **Proved:** in each tick, a room that isn't burning gains or loses just the smoke that passed through its openings, and each of those was open. So one that's all shut has none drift in or out. All that the fire has made is somewhere, indoors or out.
- **Proved:** a door or window is held open for whoever is in it. A door's menu says "Shut" just when no smoke can pass it, and a firefighter only calls one in as shut then.
- A door then goes back to how it stood. But the hasty leave their own doors open, and a resident who climbs out of a window alone leaves that open.
- A fire escape's platform, or the top of the engine's ladder, has fresh air, and only flames bar it. **Proved:** it's in flames just when its window is open and flames fill more than three tenths of the bedroom.

### Harm

- Nobody dies. Smoke and flames hurt people, and then overcome them.
- **Proved:** harm is never undone, and whoever is out comes to no more. Someone who's overcome finishes their step, and after that only moves when a guide carries them.
- **Proved:** whoever has started down a fire escape's ladder or the engine's rungs, alone or guided, takes no harm until they reach the foot, whatever catches above them. Anyone else who's on a platform or at the top, even in the tick that they reach it, is harmed just when it's in flames.

### What residents know

- **Proved:** between steps, they see the truth about where they stand, what's through each open door or opening, whether there's a fire next door, and from a landing the whole stair. They see nothing else but the engine's ladder, and nothing while they're being guided. They remember it until they look again or are told.
- A knock wakes a flat. **Proved:** whoever hears one learns how every room stands.
- Some know the fire escape from the start. **Proved:** anyone but the frail knows it once they've heard a knock, heeded a shout, set foot on one or spent a tick in a bedroom that's alight, and nobody forgets it. Only a knock, a shout, a guide or such a bedroom can teach it, and not smoke or flames next door. The burning bedroom tells them nothing else.
- **Proved:** whenever they have a choice to make, they know of the engine's ladder just if they aren't frail, and are in the bedroom that it serves or at its top. A knock doesn't tell them.

### What residents do

- **Proved:** one who leaves takes the safest route that they know. One who shelters heads for their own bedroom by the safest route that they know, and knows of no way out that seems as safe as waiting there. Only someone who knows no way to either place stays put, and is *stranded*. Nobody chooses a route through flames that they know of, and thicker smoke always makes a step riskier.
- **Proved:** everyone who's on their own and between steps does as they choose, though one who's waiting may put that off until the next whole second. Without a guide, nobody sets off on any other route, or into a room that's alight or a neighbor's flat. The frail never set off alone by stairs, a ladder or a window, though they finish a step that a guide began.
- **Proved:** on each whole second, everyone who's on their own is on the move, or is calling for help if they're stranded, or else is signaling from their own bedroom. None of them who knows the fire escape is left standing in a bedroom beside one, unless they know of flames between there and the street.
- Thick smoke turns people back. Whoever shelters shuts their bedroom door and opens their window, once. A household that's left to itself stays together.
- The stranded include someone on a fire escape with flames below and no way home, and the frail who are left at the top of the engine's ladder. They wave until a guide takes them, they're overcome, or they learn of a way and take it. Calling doesn't ease the smoke. **Proved:** they stand still, touch no door, and count as "waiting for help".
- The driver calls them in as an alarm within a second, and again only if they stop and are stranded anew. Those who begin at the same moment in the same place share one message. If they're still calling at the end, the final table says "calling for help".
- **Proved:** the roll always has the same sixteen people, each with unbroken tracks from their own bed, which only grow by the step that was under way. The roll call's counts add up to sixteen. Someone counts as out just when their tracks end in the street, and then stays out.

### Orders

- **Proved:** an order replaces any older one about the same door, person, knock or shout, or about the hose or the engine's ladder, and no other. So a second shout to a flat leaves a knock there alone. Taking an order back removes just that one. Neither moves anyone or changes the house.
- **Proved:** an order goes at the end of the list of whoever you picked. With nobody picked, it goes on a list that's shortest among those who have a way to the work just then, or among all three if none has. A way meets flames only where the hose lies, and needs the engine's ladder only where it is.
- Where each order's work is, and who's nearest to it, are only tested. Of two who are as free, the nearer is sent, counting in steps, with one for each floor of the engine's rungs.
- A door is worked from the side that's fewer steps away, or from the quicker side if the engine's ladder leads to either. On any walk, a firefighter opens the doors on the way and wakes anyone in a room that they enter.
- A guide has to reach where the person's step ends. One who's to wait for the engine's ladder need only reach the street, and so need the firefighter who's to raise it first.

### The hose

- **Proved:** it's one unbroken line from the street, and its laid and spare lengths always come to seven. Every door on that line is open, and shutting one is refused. It never goes up the engine's ladder, or through the windows that need that.
- **Proved:** it's only laid or taken up a length at a time, by a firefighter who's at the nozzle and walks that length. A room is only put out by a firefighter at the nozzle, who's in that room, or next to it with the door between them held open.
- It's laid where you said, and what's in reach is sprayed. Smoke comes through a door that's held open for the jet.

### Shouts

- A bedroom that has a fire escape offers a shout, and so does its window, while someone who can climb is signaling there. The firefighter goes to the street, and shouts for three seconds.
- **Proved:** shouting from there changes nothing in the house, and nothing for any resident until it's over, so one that's canceled does nothing. Then whoever is signaling from that bedroom, and can climb, knows the fire escape. Nothing else about them changes, and nothing at all about anyone else. So it wakes nobody, warns of no flames further down, and doesn't count as being guided.
- They set off down it within a second. The firefighter says who's coming, or that there's no answer. Someone who knows of flames on the way goes on signaling, and someone who has just learned that the stairs are safer takes those. The firefighter says so instead, and the first is an alarm. A guide or a knock that reaches them before they've set off can still change that.

### Guides

- A guide is sent for one household, and takes along anyone else who's met on the way. That party begins where the guide meets it, and lasts as long as the order.
- **Proved:** a party is beside its guide, step for step, and the frail and the overcome are carried. A guide who has a party only calls that order finished, or gives it up, in the street, or where every way out leads into flames or needs the engine's ladder at a window that it isn't serving.
- A guide plans afresh at every step, by the smoke as it then is, and takes the way that was ordered wherever they can. While flames bar it, they take the safest that's left, which may go back in at a window.
- **Proved:** a guide never leads a party to a place that it has set off from since the guide last found a change. Between steps, they look for a change in which places are in flames, or in which window the engine's ladder serves. Keeping off its own trail never leaves a party without a way out, if there is one.
- After such a change, or under a new order, the party may go back anywhere, even along the step that it has just taken.
- **Proved:** an offer's note that says "Clear all the way", or gives a figure, gives no less smoke than there is in the place that the person is stepping into, or anywhere on the route that's found from there by that way.
- It gives no more than the worst of those, and leaves out the place that they're starting from. The dotted line and the guide go by that same route.
- The note says that someone is cut off when none of the crew could get to them, or no way leads out from there but through flames. Nobody is cut off while the engine's ladder gives a way. While that's only on order, the offers by the stairs and the fire escape may still say so.

### The engine's ladder

- It reaches the 4E, 5E and 6E windows. A firefighter moves it a floor in two seconds, from wherever it is. It serves a window from when that order finishes until it next moves, so one that's stopped part way serves none. Raising it opens nothing and wakes nobody.
- **Proved:** a resident or a firefighter is at its top, on its rungs or in one of those windows only while it's at that very window, and serving it. While it moves, it serves no window and nobody is on it. It moves no faster than a floor in two seconds, and only while a firefighter stands in the street.
- While anyone is on it or in its window, an order to move it waits, and the firefighter says so once, as an alarm. It doesn't wait for anyone who has gone inside. An order to raise it to the window that it's serving needs no move, and ends at once.
- Climbing it is two steps: the window, and the rungs, which take a resident two seconds a floor. The crew use it whenever it's their quickest way. **Proved:** one who has no orders doesn't stay at the top.
- Anyone in those three flats, or on the ladder, can be guided by it. A guide who's sent that way, and has no party yet, waits while someone else has an order to raise it to the person's flat. That's the flat that the person is in or just outside, or else their own. The guide waits in the street, or where they are if they can't get there.

### The end of a call

- **Proved:** a call is over just when three minutes are up, or everyone's out and no room is alight, and then a tick changes nothing.
- **Proved:** the three goals are met just when everyone is in the street; when nobody has taken enough harm to count as hurt; and when no room is alight, and as many are saved as the call asks. A room is saved if the flames never reached it, even if smoke has stained it, and one that they've reached never counts as saved again.

### The page

- A forecast sets the doors as the order would leave them, with any door that the jet needs or already has held open, and runs the fire on for 20 seconds with nobody moving and no water. It leaves out other orders that are still to be carried out.
- The engine parks at the east end, so that its ladder rises clear of the fire escape. A menu that would hide a route down that ladder opens beside the house.
- On any screen from 320 pixels wide up, with touch or without, paused or not, the clock, its buttons and the zoom buttons are whole and uncovered, and the panel doesn't scroll sideways. On a touch screen those buttons are at least 44 pixels each way. This is tested in Chromium, at fourteen sizes.
- The panel goes back to its top when a call begins, ends or is started over. Where the picture is narrow, the "Paused" notice is at its foot.

## The code

It's all in site/src. The game is in rules/, which has no vars or views. Start at house.stet and game.stet.

| Where | What |
|-|-|
| rules/game, calls, clock, review | One call: `Game.new`, `tick`, `give` and `cancel`, with the claims about them, and its stars |
| rules/house, building, doors, fire, air, smoke | The house as it burns. air.stet proposes drafts in floating point, and smoke.stet, which is proved, moves the smoke |
| rules/people, resident, roll, choice, escape | The residents, and what they decide |
| rules/outlook, routes, path, walker | What someone knows, the safest route by that, and walking it |
| rules/orders, crew | What can be ordered, where its work is, and who gets it |
| rules/firefighter, jobs/ | One firefighter's list of orders, with a part for each job that has its times, its words and its claims |
| rules/crew_routes, trail | The routes that the crew plan, and where a party has been |
| rules/hose, engine_ladder | The crew's equipment |
| rules/radio, lookout, names | A message, what the driver calls in, and what things and people are called |
| rules/offers, forecast | What a menu offers, and what an order would do |
| session, command, replay, records, keys | The page's state |
| picture/ | The cutaway |
| panel/ | What's beside it, and the menu of orders |

In the code, `escape_ladder` is a fire escape's ladder, and `engine_ladder` and `engine_rungs` are the engine's. A `spec fn` only words a claim, and never runs. Where one looks like a copy of the code that it checks, as `Order.subject` does of `Order.replaces`, keep the two apart, so that one slip can't change both.

A module's tests are beside it, and rules/shout.tests and rules/climbing_down.tests each follow one rule through several modules. The tests share these helpers:

| Where | What |
|-|-|
| rules/testing/cast | The crew and the flats, by name |
| rules/testing/play | Passing time, giving orders and reading the radio |
| rules/testing/scenes | Winning plans, and moments to start from |
| rules/testing/meddling | Random orders, and checks for every tick |
| rules/game.fakes, firefighter.fakes | Games and firefighters that are rigged by hand |
| helpers.tests | Clicking, waiting and reading on the page |

The page uses Stet's look, icons, menus, dialogs, tooltips, shortcuts, extra/zoomable and extra/data_table. It leaves these:
- **Toasts,** since the radio's messages have to stay while the game is paused, and would cover the house.
- **Tabs,** for choosing a call, since each call is a card with its own story and stars.
- **extra/data_table, for the roll call,** which is a plan of the house and not a list of records.
- **extra/panes,** since the picture just takes all the room that the panel leaves.
- **widgets/list_keys,** since the arrows move in two dimensions, among shapes of different sizes.
