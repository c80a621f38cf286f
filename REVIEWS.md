# Reviews

## 2027-01-09, of e4aab76

**Tried.** 4,000 games of random orders from the menus, with cancels, watching for panics, split households, orders that go round in circles and steps into flames. In 1,000 of them, the rules about smoke, the hose, the ladder and harm were checked on every tick. Each offer of a guide, at every third second of each call's first two minutes. Shouts at each second while a fire escape catches. In Chromium: keys behind a dialog, menus when zoomed in and on a phone, replaying twice, a worse second try, two tabs, and unreadable saved stars. That found one bug.

### Bug: orders go to a firefighter who's trapped, and are lost, while the others stand idle

**Input.** In "The chip pan", with no firefighter picked:
1. At 0:54, click the 3E bedroom and choose "Guide Walter by the fire escape". At 1:06 Ruiz says "I'm cut off in the 3E bedroom with Walter."
2. At 1:10, click the 4E bedroom and choose "Guide Mr. Okafor by the stairs". Its note is "Up to 5% smoke on the way", and Novak and Chen are standing by in the street.

**Right answer.** Novak or Chen goes. They're as free as Ruiz, and they can get there. The menu has just shown the way as open, and the player left it to the crew to say who goes. If Chen is picked for that order a few seconds later, Mr. Okafor is out at 2:00.

**What it did.** Ruiz gets the order, says "Flames are in the way. I can't reach the 4E bedroom.", and drops it. Nobody goes. Opening the roof hatch and knocking at 6W are then lost in the same way, with Chen still idle. Once the other two have an order each, Ruiz gets orders for anywhere, and loses even "Lay hose by the stairs" to the 2E kitchen. Seen on the page, in Chromium.

### For the owner to decide

README.md allows each of these, but each can cost a player someone.

1. **A shout can be refused for flames that are out.** In "The wedged door", at 0:55 have Novak lay hose by the fire escape to the 1W bedroom. Have Ruiz shout up to 5W at 1:05, and again at 2:00. By then no fire escape is in flames, and the offer says "Sends them down the fire escape". At 2:03 Ruiz says "Lena won't take the fire escape, for fear of flames.", and she stays. The ticket has everyone who's signaling and can climb set off.
2. **Flames on a fire escape hurt people who have already climbed below them.** In "The wedged door", shout up to 3W at 0:46. Hana and Kenji reach the 1W fire escape as it catches, are harmed all the way down its last ladder, and come out hurt. With a shout at 0:41 they're unhurt. A guide's party fares the same: order "Guide Yusuf by the fire escape" at 0:12. The last ticket ended this on the engine's rungs only.
3. **The ladder leaves the moment that a guide steps inside.** In "Five floors up", at 0:00 have Ruiz raise it to 5E and Novak guide Tomas by it. At 0:15, have Ruiz raise it to 4E. Ruiz says "I can't move the ladder until it's clear.", which sounds as if the rescue will finish first. But at 0:21 Novak is cut off in the bedroom, and the family are overcome at 1:12. Without the last order, they're out at 0:38.
4. **A guide turns people back from the street door.** In "The chip pan", at 0:35, order "Guide Hana and Kenji by the fire escape". They're met on the first-floor landing, one clear step from the street, and led through 1W and out of its window. They're out at 0:56, and not 0:41.

## 2027-01-09, of 523f72a

The code hasn't changed since the review above, so its bug is still there.

**Tried.** Every order on offer, given alone, at every sixth second of each call's first two minutes (12,186 games), and 6,000 games of up to six orders. Those watched for orders that stall or fail at once, notes that turn out false, and people who stand in flames or go back into smoke. Each "Clear all the way", against the smoke that the party then met. Every door opened at once. In Chromium: storage that's full or blocked, changing tabs with a menu open, the keys after the focused button has gone, double clicks, dragging when zoomed in, sorting the final table, the replay's slider, a call won without skipping, and touch screens from 320 to 1,180 pixels wide, upright and on their side. That found one bug.

### Bug: a guide's offer says "Clear all the way" of a way through 100% smoke

**Input.** In "The wedged door", give no orders. At 0:49, as Greta steps from the 6E hall toward the stair, click her name on the roll call.

**Right answer.** "Guide Greta by the fire escape" has the note "Up to 100% smoke on the way", as it does at 0:47 and at 0:51. The only fire escape on her floor is across the landing, whose own menu says "100% smoke", and the dotted line runs over it. That note is what a player chooses a way by.

**What it did.** The note is "Clear all the way". Choose it, and she's led across that landing and is hurt, which loses a star. If the ladder is raised to 6E at that moment instead, she's out unhurt at 1:18. The offer by the stairs is wrong too, at "Up to 88%". Tomas, Inês and Pia get the same "Clear all the way" at 0:41, with 81% smoke on their landing. Seen on the page, in Chromium.

### For the owner to decide

README.md rules out none of these.

1. **Someone who's safe in fresh air climbs back into the smoke.** In "The chip pan", at 0:52, order "Guide Walter by the fire escape". At 1:09 he and Ruiz are cut off on the 3E fire escape, where nothing harms him. He climbs back into his bedroom, which has 47% smoke and a burning kitchen next door, while Ruiz stays outside. He's overcome at 2:59.
2. **The ladder can hold a firefighter up for the rest of the call.** In "Five floors up", raise it to 5E at 0:59. The family are overcome in the window, and lie at the top, in flames, where no guide can reach them. At 1:20, have Ruiz raise it to 4E and then knock at 1W. Ruiz says "I can't move the ladder until it's clear." once, and at 2:50 has begun neither order.
3. **A knock that can't be made is offered with no warning.** In "The wedged door", at 0:25, the first offer at the 1W bedroom is "Knock at 1W", with "Wakes them, and tells them the safest way". The hall is alight, so the order is dropped. A guide's offer says "Cut off" in such a case, but a knock's or a door's never does.
4. **On a touch screen, "Start over" runs off the side.** While paused, over half of it is hidden on a phone that's 360 pixels wide, and a third on a tablet. The panel scrolls sideways to it.
