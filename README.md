# Needle on the Endless Quilt

This is a word game for two, on a neon quilt that goes on for ever. The Noodle Bar and the Tea House share one needle, and take turns to spell words that drag it across the quilt. The first shop to end a word on its own sign wins. You can play a friend on one screen, or the computer at one of three skills.

To start it, run `stet run --watch` in this folder, and open http://127.0.0.1:8080. That needs Stet, and Node 22.15 or later. Stet's pages are experimental, and this one has only been tried in Chromium.

## A first game

Open http://127.0.0.1:8080/?quilt=7, which always gives the same letters. Choose **A friend**, press **Play**, and take both sides yourself. Each shop's card says that its sign is 5 steps from the needle. You have 25 seconds for a turn, and the pause button stops the clock while you read.

1. The Noodle Bar goes first. Type **TAKEN**, and the cards show where that would leave the shops: 5 → 1 and 5 → 9. Press Enter to sew it, and the needle runs to the N.
2. For the Tea House, type **TELL** and press Enter. That's a poor word, since it leaves the Tea House 13 steps from home, and the Noodle Bar only 3.
3. For the Noodle Bar, type **GUM**. The advice under the quilt says "That lands on your sign. Sew it!" Press Enter, and the Noodle Bar wins.

## How to play

- **Trace a word** of three letters or more, by tapping, dragging or typing. Start beside the needle, and go through patches that share a side. The game knows about 3,200 words, with hardly any plurals, so the letters that lead to one glimmer. Backspace unpicks a letter, and Escape clears the word or pauses.
- **Sew it** with the button, with Enter, or by tapping its last letter again. Each word can be sewn only once in a game.
- **Head for your own sign.** Arrows in your color show a shortest way, and the cards show how far away a word would leave each shop.
- **Mind the clock.** When it runs out, a whole word is sewn as it stands, and anything less loses the turn.
- **Pull back if you're lost.** Your pin marks the nearest that your words have come to your sign. When Back to pin shows, you can spend your turn taking the needle there.
- **Be the nearer shop at closing time.** If nobody has landed after 24 turns, the nearer sign wins, or it's a draw.

The patches that the needle leaves behind relight with a word of three to five letters, which heads for the next player's sign if it can. So think twice before you leave the needle three to five steps from your rival's door.

You can close the page and come back to your game later. An upright window that's shorter than about 566 pixels may need scrolling for the advice.

## What's proved, and what's only tested

What a turn may do and how a game ends are proved, for every quilt and every way of playing. The clock, the controls, the picture and what the browser keeps are only tested.

### These are proved

- **The quilt holds together.** Every patch always has the same four neighbors, and is a neighbor of each. Five different patches meet at every corner. A distance is the fewest steps, and a route goes from neighbor to neighbor in just that many. That holds for a million steps from the start, and a game stays within 192.
- **Every turn offers a word** that isn't used up, including the first turn and the one after a pull. The first word can't land on either sign.
- **A word is accepted just when the rules allow it,** and so is a pull. One that's refused changes nothing. A word is used up just when either shop has sewn it, so none is sewn twice, apart from in the turns that an older game had before that rule.
- **A turn does just what it should.** It hands over to the other shop, and adds who played, from where and what to a record whose earlier entries never change. A word leaves the needle on its last letter. A pull takes it by a shortest way to the shop's own pin, which is nearer its sign. Only the patches that it leaves can get new letters, so a lost turn changes neither the needle nor a letter. The signs never move, and each pin is always where the rules put it.
- **A game ends just as the rules say,** by landing or on turn 24, and with the right winner. A pull never ends one or reopens one.
- **The hints are right.** The moves on offer are just those that the game would accept, and just the patches that can continue one are picked to glimmer. Until the game is over, either a patch is picked or the word is whole. A word counts as whole just when it would be accepted, and then each of its paths is counted once. Every move can be traced, or typed and then switched to its path. The used word that's picked for the advice is the first in alphabetical order that the refused tap or letter leads to, if there is one.
- **The computer plays fairly.** It always has a move, the game accepts the one that it chooses, and it pulls just when its rule says. The master plays a word that wins on this turn if there is one, and one that loses on this turn only if they all do. No word can win on a turn that allows a pull, though even the master's pull can leave its rival a winning word.
- **A game that comes back is the one that was written down,** with the same turns, quilt number and opening shop. It isn't over, it plays by today's rules, and its time is within what a turn allows.

The proofs are about the functions in site/src/rules, and the check of a kept game. They don't rule out a panic or a call that never ends. They take `Quilt.allows` on trust for which words lie on the quilt, and `Quilt.letter` for what's on a patch. In an older game, the rules for pulls and used words hold from the turn on which it took them up, and the kept game itself says which turn that was.

### These are only tested

- **The words are the right ones.** `Quilt.allows` and the search are compared with trying every trail of up to eight letters. Tests also cover where the signs start, that every spent patch is relit and with what, and which path typing takes first. They replay old games to see that the same words give the same letters and result.
- **The page uses the rules rightly.** After every event of its tests, the trace is for the present turn, the game has today's rules, and a pull is aimed only while it's allowed and never with a word. That the computer gets the skill you chose is only tested, and so is how well it plays.
- **Games are kept and come back as the rules below say.** That includes writing them down and reading them back, older and damaged games, and full storage. Reloads, crashes and ways between tabs are tried on generated play. Back and Forward are tried on the built site.
- **The controls, the clock and the advice work.** Generated presses by mouse and by finger show that only a tap sews.
- **The picture is right.** The figures and the glimmer are drawn as they were worked out, and a tap finds the patch that's drawn there. Neighbors still share their corners after a slide of over 150 patches, and a pull of over 80 steps ends undistorted within four seconds. A pin's head covers no letter. The controls stay off the quilt and shift nothing, in windows of many shapes, and one of 320 by 568 shows all of the advice.

A few things are checked as the page runs: that the computer is only asked for a move on its own turn in a game that's on, that every letter drawn is a capital, and any index or sum that the compiler couldn't prove safe. The tests run the code for sound, but nobody has listened to it.

## The rest of the rules

### Starting and winning

- An address that ends in `?quilt=7`, or any other whole number of up to 18 digits, always gives the same quilt.
- The signs start exactly five steps away, on opposite sides, and out of the first word's reach. About one quilt in 50 million has no room for that, and gives way to the next one.
- Running over your sign does nothing, and nor does landing on your rival's. Each shop has to land its own word.
- Going first helps, so Play again lets the other shop open.

### Tracing and sewing

- A word can't use a patch twice, or the needle's own.
- A typed word keeps to the path that it began on, and the right arrow key moves it to the next. While a whole word has several, a control by the word says how many, and tapping that does the same.
- A drag never sews. A press on the last letter sews as it lifts, and only if it hasn't left that patch. It sews nothing if the touch is interrupted, the game is paused or the word changes meanwhile.

### Words that are used up

- Sewing a word uses it up for both shops and along every path, until the game ends. That lasts through pulls, lost turns and reloads. It's only that very word, so BEER may follow BEE, and ROD may follow RODE. Tracing uses nothing up.
- A patch that leads only to used words doesn't glimmer. Tapping it or typing its letter is refused, and the advice names the first of those words in alphabetical order. If it would have gone on with the word so far, the tap is refused even where that patch is beside the needle and could begin another.
- A used word can be traced on the way to a longer one, but it isn't whole. It shows no distances and no count of paths, nothing sews it, and if time runs out on it, the turn is lost.
- Relighting may happen to lay a used word. If that leaves nothing else to sew, the same patches are relit again at once, with a word that hasn't been sewn.

### Pins and pulls

- Each shop's pin starts on the needle's first patch. When the shop's own word ends nearer its sign than the pin is, the pin moves there. Nothing else moves it, and words go through its patch as through any other. When its patch is only a speck, it sticks out by the hem.
- A shop may pull instead of sewing, twice in a game, when the needle is more than eight steps from both signs and it's turn 20 or earlier. The needle runs to its pin by a shortest way, in four seconds at most, and the patches that it leaves relight as they do after a word.
- Back to pin, or the left arrow key, aims the pull. That unpicks the word, marks the way and shows where it would leave both shops. Enter or Pull makes it, and so does running out of time. Escape, unpicking or tracing a glimmering letter calls it off. A refused letter doesn't, and nor does a pause.
- The apprentice pulls whenever it may. So do the tailor and the master, unless their own sign is the nearer one. Level isn't nearer. They aim first, so that you can see it coming.

### Coming back to a game

- **A game comes back paused, and goes on just as it would have,** after a reload, a later visit or a crash. It loses no word, gives back no turn and gains no time, though the turn may lose up to a second. A word counts from the moment it's sewn, a pull from the moment it's made, and a lost turn from the moment its time runs out. A word that was only traced is unpicked, and a pull that was only aimed is called off. A browser that's killed outright may lose its last minute of saves.
- **A page that Back or Forward returns to shows just what reloading it would** at that moment. The page that was left saves its clock once more as it goes, so the time may be out by under a second until Resume.
- **The browser keeps one game, which is the one that was played in last.** Playing is starting, resuming, tracing, sewing, aiming or pulling. It isn't opening, pausing or closing a tab, or what the clock and the computer do there. The first screen's game is never kept.
- **A game is forgotten once its last word is sewn or its last turn lost,** and by Leave this game. But leaving doesn't forget what has been played since in another tab. And if the clock or the computer ends a game in one tab after a person has taken it up in another, it stays kept for that one.
- **An address that asks for a different quilt shows the first screen,** and the kept game stays until Play is pressed. One that asks for no quilt brings back whichever game is kept.
- **A paused tab catches up when it's resumed,** if its own game has been played on in another tab and is still the kept one. It stays paused, and says where things stand. If nothing has happened there but the clock running down, it takes that tab's time and goes straight on. A tab that already has all the kept turns, and more, just goes on.
- **Otherwise tabs never disturb each other's play.** Games that were begun separately are different games, even on the same quilt. If a tab's game has since been finished, left or replaced in another, resuming it goes on from where that tab stood, and makes it the kept game. Playing in a tab that was never paused does the same.
- **An older game still comes back, and plays by today's rules from then on.** One from before there were pulls has both pulls, and the pins that its words earned. Its computer's words stand, even where it would now pull. One from before words were used up may have a word in it twice. It has the letters that it had, unless they offer only used words, and then the patches that the needle last left are relit.
- **Whatever the browser has kept, the page opens.** If the game is damaged or couldn't have been played, the first screen shows, with your choices intact. That includes a game with more time than a turn allows, with a pull or a repeated word that wasn't allowed, or with a turn that its computer wouldn't have played.
- **If the browser won't keep the game, it plays on all the same.** What was kept before is dropped, since bringing that back would undo the turns since.

## For its next programmer

It's a page of HTML and SVG, written in Stet.

    stet test           # runs the tests, in about ten minutes
    stet test --scripts # also runs test/cached_pages.mjs, which drives the built site
    stet prove          # proves the claims
    stet release        # writes the site to site/dist

test/cached_pages.mjs starts Chromium without its sandbox when it's run as root.

The quilt is the hyperbolic plane, tiled by squares and drawn in the Poincaré disk. A patch is named by a way to it from the origin, and its first letter follows from that name and a seed, so only relit patches are stored.

A game is kept as its seed and its turns, and is brought back by playing them again. So after a change to the vocabulary, relighting or the computer, games that were kept before it may not come back as they were, or at all. A kept game also says how many of its turns came before pulls and before used words, and has a random number by which every tab knows it.

| In site/src | What it has |
|-|-|
| rules/ | The tiling, the words, relighting, the game, its transcript and the computer. The longer proofs are in the files named _laws |
| geometry/ | The disk, and the camera that places patches in it |
| state/play, tracing, turn | The game, the word that's being traced in it, and how a turn passes |
| state/controls, autoplay | What a person does, and what the computer does |
| state/session | Starting a game, bringing one back and catching up |
| state/progress, keeping | What a reload would bring back, and when this tab may replace or erase the kept game |
| views/ | The drawings, each with its style sheet |
| helpers.tests, rules/helpers.tests | The steps that the tests share |

It uses Stet's look, icons, dialog and tooltips. It leaves out three parts that might seem to fit:

- extra/zoomable pans and scales a flat picture, and this one has to be redrawn as it slides.
- widgets/shortcuts is for a list of commands, and here the keys spell a word.
- widgets/toasts would put a refusal in a corner, and leave it there after the next letter. It's shown under the word instead.
