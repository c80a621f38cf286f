# Doors, Stairs and Smoke

A game in one web page, drawn in HTML and SVG. A kitchen is alight in a six-floor apartment house where sixteen people are asleep. You have three firefighters, one hose and three minutes, and every door or window that you open changes where the smoke goes.

Click a room, a door, a window or the roof hatch, and choose an order: knock, guide people down, lay hose, open or shut. The clock waits while you choose, and the picture shows what that order would do to the smoke. Orders go to whoever is freest, unless you pick a firefighter. It can all be played from the keyboard, and the ? button has the rest.

There are three calls. Each has a star for getting everyone out, one for letting nobody be hurt, and one for putting the fire out in time. A call ends when the house is empty and the fire's out, or after three minutes. You then see everyone's path and the rooms that you saved, and can replay it. Your best stars are kept in the browser.

    stet run --watch                  # serves it at http://127.0.0.1:8080
    stet prove --thorough             # proves the claims
    stet test --thorough --scripts    # runs the tests, some of them in Chromium
    stet release                      # writes the site to site/dist

It's written in Stet, whose pages are experimental. It has only been tried in Chromium. It's a toy, and no guide to what to do in a real fire.

## The rules, and how they're checked

The proofs are about calls that return. They don't show that the code never panics, or that the search for a route ends. Both are only tested.

**Smoke moves only through openings.**
- Proved: in each tick, a room that isn't burning gains or loses just the smoke that passed through its openings, and each of those was open. A room whose openings are all shut has no smoke drift in or out. All that the fire has made is somewhere, indoors or out.
- Only tested: which way it goes and how fast. That includes hot air rising, a propped door spoiling the stair above, and the hatch clearing it.

**A hose has a fixed number of lengths, and holds open every door that it passes through.**
- Proved: the hose is one unbroken line from the street, and its laid and spare lengths always come to seven. Every door on that line is open, and shutting one is refused.
- Only tested: that a firefighter lays it where you said, and that the jet reaches one room past its end.

**Residents take the safest route they know, or shelter and signal from a window.**
- Proved: when a resident decides to leave, no route that they know is less risky, and they set off along the one that they chose. One who shelters heads for their own bedroom, and knows of no way out that's as safe. Only someone who knows no way to either place stays put. Nobody chooses a route through a place that they last saw in flames. Thicker smoke always makes a step riskier.
- Only tested: how smoke is weighed against time and against waiting, that the search is given every step in the house, what they know, which ways they can use, when they wake and think again, and the signaling itself. A guide's route comes from the same proved search, but following a guide is only tested.

**Every resident is always accounted for.**
- Proved: the roll always has the same sixteen people, each with unbroken tracks from their own bed to where they are. The roll call's counts add up to sixteen. Someone counts as out just when their tracks end in the street, and the star for getting everyone out is given just when they all do.
- Only tested: that the picture, the roll call and the final table show this, and that three firefighters with any orders at all keep their parties beside them.

Tests also win each call with three stars, and check that doing nothing wins none.

## Where the brief was silent

- A shut door stops all smoke, until it burns through. The air shafts between the kitchens can't be shut, and fire climbs them too.
- A door that someone walks through is open while they pass, and then goes back to how it stood. The hasty leave their own doors open, and a resident who climbs out of a window leaves that open.
- Residents know only what they've seen or been told. A knock wakes a flat, tells it how the whole house stands, and points out the fire escape. They can't enter someone else's flat without a guide.
- The west fire escape serves every floor, and the east one stops at the third.
- Nobody dies. Smoke hurts people and then overcomes them, and after that they have to be carried.
- A room is saved if the flames never reached it, even if smoke has stained it. The stair is stone, and isn't one of the 36 rooms.
- A new order about a door, a person or the hose replaces any older one about the same thing.
- A forecast sets the doors as the order would leave them, with any door that the jet needs held open, and runs the fire on for 20 seconds with nobody moving and no water.

## The code

It's all in site/src.

| Where | What |
|-|-|
| rules/ | The game, with no vars or views. Start at house.stet and game.stet. air.stet proposes drafts in floating point, and smoke.stet, which is proved, moves the smoke |
| session, command, replay, records, keys | The page's state |
| picture/ | The cutaway |
| panel/ | What's beside it, and the menu of orders |

The page uses Stet's look, icons, menus, dialogs, tooltips, shortcuts, extra/zoomable and extra/data_table. It leaves these:
- **Toasts,** since the radio's messages have to stay while the game is paused, and would cover the house.
- **Tabs,** for choosing a call, since each call is a card with its own story and stars.
- **extra/data_table, for the roll call,** which is a plan of the house and not a list of records.
- **extra/panes,** since the picture just takes all the room that the panel leaves.
- **widgets/list_keys,** since the arrows move in two dimensions, among shapes of different sizes.
