# Needle on the Endless Quilt

A word game for two, on a neon quilt that goes on for ever. The Noodle Bar and the Tea House share one needle, and each spells words to drag it onto their own sign. Play a friend on one screen, or the computer at one of three skills.

It's a page of HTML and SVG, written in Stet. Stet's pages are experimental, and this one has only been tried in Chromium.

    stet run --watch    # serves it at http://127.0.0.1:8080, and needs Node 22.15 or later
    stet test           # runs the tests
    stet test --scripts # also drives the built site in Chromium
    stet prove          # proves the claims
    stet release        # writes the site to site/dist

## How to play

- **Trace a word** of three letters or more. Start beside the needle, and go through patches that share a side. Tap, drag or type. The game knows about 3,200 words, with hardly any plurals, so the letters that lead to one glimmer.
- **Try its other paths.** A typed word keeps to the path that it began on, and the right arrow key moves it to the next. While a whole word has several, a control by the word says how many, and tapping that does the same.
- **Sew it** with the button, with Enter, or by tapping its last letter again. Before you do, each shop shows how far away that would leave it. Backspace unpicks a letter, and Escape clears the word or pauses.
- **A drag never sews.** A press on the last letter sews as it lifts, and only if it hasn't left that patch. It sews nothing if the touch is interrupted, the game is paused or the word changes meanwhile.
- **Each word can be sewn only once in a game,** by either shop and along any path.
- **End a word on your own sign** to win. Arrows in your color show a shortest way. Running over your sign does nothing, and nor does landing on your rival's: each shop has to land its own word.
- **Mind the clock.** When it runs out, a whole word is sewn as it stands, and anything less loses the turn.
- **The shops close after 24 turns.** Then the nearer sign wins, or it's a draw. Going first helps, so Play again lets the other shop open.

The patches that the needle leaves behind relight with a word of three to five letters, which heads for the next player's sign if it can. So think twice before you leave the needle three to five steps from your rival's door.

An address that ends in `?quilt=7`, or any other whole number of up to 18 digits, always gives the same quilt.

## Words that are used up

- **Sewing a word uses it up** until the game ends, through pulls, lost turns and reloads. It's only that very word, so BEER may follow BEE, and ROD may follow RODE. Tracing uses nothing up. The computer chooses among the other words.
- **A patch that leads only to used words doesn't glimmer.** Tapping it or typing its letter is refused, and the advice names the first of those words in alphabetical order. If it would have gone on with the word so far, the tap is refused even where that patch is beside the needle and could begin another.
- **A used word can be traced on the way to a longer one, but it isn't whole.** It shows no distances and no count of paths, nothing sews it, and if time runs out on it, the turn is lost.
- **Every turn still offers a word.** Relighting may happen to lay a used word. If that leaves nothing else to sew, the same patches are relit again at once, with a word that hasn't been sewn.

## Pins and pulls

- **Each shop has a pin,** which starts on the needle's first patch. When the shop's own word ends nearer its sign than the pin is, the pin moves there. Nothing else moves it, and words go through its patch as through any other. When its patch is only a speck, it sticks out by the hem.
- **A shop may pull the needle back to its pin** instead of sewing, twice in a game, when the needle is more than eight steps from both signs and it's turn 20 or earlier. That's its whole turn. The needle runs by a shortest way, in four seconds at most, and the patches that it leaves relight as they do after a word.
- **Back to pin, or the left arrow key, aims the pull.** That unpicks the word, marks the way and shows where it would leave both shops. Enter or Pull makes it, and so does running out of time. Escape, unpicking or tracing a glimmering letter calls it off. A refused letter doesn't, and nor does a pause.
- **The apprentice pulls whenever it may.** So do the tailor and the master, unless their own sign is the nearer one. Level isn't nearer. They aim first, so that you can see it coming.

## Coming back to a game

A game under way is kept in this browser. Reloading, or opening the page later, brings it back paused, and it goes on just as it would have.

- **A reload never changes a game.** It takes back no word, gives back no turn and adds no time, though the turn may lose up to a second. A word counts from the moment it's sewn, a pull from the moment it's made, and a turn is lost from the moment its time runs out. A word that was only being traced is unpicked, and a pull that was only aimed is called off.
- **A crash is like a reload.** Whenever the tab dies, the game comes back with no more time than it had, and never once it's finished.
- **A game is forgotten** once its last word is sewn or its last turn lost, and by Leave this game. The first screen's game is never kept.
- **An address that asks for a different quilt** shows the first screen, and the kept game stays until Play is pressed. One that asks for no quilt brings back whichever game is kept.
- **Tabs never disturb each other's play,** and the game that was played in last is the one that's kept. Playing is starting, resuming, tracing, sewing, aiming or pulling. It isn't opening, pausing or closing a tab, or what the clock and the computer do there. So if the clock or the computer ends a game in one tab after a person has taken it up in another, it stays kept for that one. Leaving a game doesn't forget what has been played since in another tab.
- **A page that Back or Forward returns to** shows just what reloading it would.
- **A paused tab catches up** when it's resumed, if its own game has been played on in another tab and is still the kept one. It stays paused, and says where things stand. If nothing has happened there but the clock running down, it takes that tab's time and goes straight on. A tab that already has all the kept turns, and more, just goes on.
- **Only one game is kept, and only that one is caught up with.** Games that were begun separately are different games, even on the same quilt. If a tab's game has since been finished, left or replaced in another, resuming it goes on from where that tab stood, and makes it the kept game. Playing in a tab that was never paused does the same.
- **Whatever the browser has kept, the page opens,** and a game that comes back offers a playable word. If it's damaged or couldn't have been played, the first screen shows, with your choices intact. That includes a game with more time than a turn allows, with a pull or a repeated word that wasn't allowed, or with a turn that its computer wouldn't have played.
- **A game that was kept before there were pulls still comes back,** with both pulls and the pins that its words earned. The computer's words from that time stand, even where it would now pull. From then on it plays by today's rules.
- **A game that was kept before words were used up still comes back,** even with a word in it twice, and its words are used up from then on. It has the letters that it had, unless they offer only used words. Then the patches that the needle last left are relit.
- **If the browser won't keep the game,** it plays on all the same. What was kept before is dropped, since bringing that back would undo the turns since.

## The rules that it keeps

### Proved

The quilt:

- Neighbors stay neighbors. However far out a patch lies, it always has the same four, and it's a neighbor of each of them.
- Five different patches meet at every corner.
- A distance is the fewest steps between two patches, and a route goes from neighbor to neighbor in just that many. That holds within a million steps of the start, and the needle and the signs are never more than 192 steps out.

A turn:

- Every turn offers a playable word that hasn't been used up, including the first and the one after a pull.
- The moves on offer, for the glimmer and the computer, are just those that the game would accept.
- Just the patches that can continue a word that may still be sewn are picked to glimmer. Until the game is over, either one is picked or the word is whole.
- What's been traced counts as a whole word just when the game would accept it.
- Every playable move can be traced, and can also be made by typing its letters, A to Z, and then switching paths.
- The paths that are counted for a whole word are just those along which the game would accept it, each once. Half a word has none.
- The computer always has a move to choose from, and the game accepts the one that it chooses.
- If a word would win on this turn, by landing or at closing time, the master plays such a word. It plays one that loses on this turn only if they all do.
- No word can win on a turn that allows a pull. A pull can still leave the rival a winning word, even when the master makes it.
- The apprentice chooses to pull just when it may, and the others just when they may and their own sign isn't the nearer.

A game:

- The first word can't land on either sign.
- A move is accepted just when the game isn't over, and it spells a known word that isn't used up, from beside the needle, through adjoining patches, using none twice and never the needle's own. A refused move changes nothing.
- A move leaves the needle on its last letter and hands over the turn. Only the patches that the needle has left get new letters, and the signs never move. A lost turn leaves the needle and the letters as they were.
- Each turn adds one entry to the record, with who played, from where, and the word or the pull if any. Earlier entries never change.
- A shop wins by landing just when its own word ends on its own sign.
- Otherwise the game ends on its 24th turn, and no sooner. The shop whose sign is nearer wins, and it's a draw just when they're equally far.

Used words:

- A word is used up just when either shop has sewn that very word in this game, and then it's never accepted again, along any path.
- No word is in the record twice, apart from in the turns that an older game had played before this rule.
- If a refused tap or letter leads to used words, the one that's picked for the advice is the first in alphabetical order. Otherwise none is picked.

Pins and pulls:

- A shop's pin is always the nearest to its sign of the starting patch and its own words' last patches, and the earliest on a tie.
- A pull is accepted just when the shop has made fewer than two, both signs are more than eight steps away, and it's turn 20 or earlier. A refused pull changes nothing.
- A pull puts the needle on the puller's own pin, which is nearer its sign, and hands over the turn. It never ends a game, and is never accepted in one that's over.
- Its way is a shortest one, and only the patches that it leaves can get new letters.

A kept game, if it comes back:

- Playing its turns back drops none, adds none and changes no word. It has the same quilt number, and the same shop opens.
- Its words are used up, however old it is.
- It isn't over, so it offers a playable word, and its time is within what a turn allows.

### Where the proofs stop

- They're about calls that return. They don't rule out a panic, such as a bad index, or a call that never ends.
- They're about the functions in rules/, and the check of a kept game in state/keeping. None says that the right one is called, or that the page draws its answer.
- The computer's rules are proved for the skill that it's given. That it's given the one you chose is only tested.
- A kept game is proved only to be played back as it's written. Writing it down rightly, with each word's path, and reading it back from the browser are only tested.
- The rules for used words hold from a new game's first turn, and in an older game from the turn on which it came back. The kept game itself says which turn that was.
- They take `Quilt.allows` on trust for which words lie on the quilt, and `Quilt.letter` for what's on a patch.

### Only tested

- That `Quilt.allows` and the search say what was meant. They're compared with trying every trail of up to eight letters, through whole games and on quilts that are crowded with words.
- That the page's trace was made for the present turn, which the proofs about the glimmer and whole words need. It's checked after every event of the page's tests.
- That the page's game bars repeats, and that a pull is aimed only while it's allowed, and never together with a word. Those are checked after every event too.
- That the same words give the letters and the result that they always did, unless that would leave nothing to sew.
- That games which were kept before there were pulls, or before words were used up, come back, and which patches are relit if one offers only used words.
- That a game that was really played does come back, with the same letters, and goes on alike. It's tried after every turn of generated games against each rival.
- What the page keeps and when, and so that a reload takes back no word, gives back no turn and adds no time. Also which address and which tab get the game, that a turn which the computer wouldn't have played is refused, and that the page opens with damaged or full storage.
- That a crash adds no time, which is tried after generated keys and waits, and that it brings back no finished game.
- That resuming an old tab of the kept game takes back no turn, which is tried on generated ways between tabs. That Back and Forward show what a reload would is tried on the built site, by test/cached_pages.mjs.
- That the signs start exactly five steps away, on opposite sides, and that a quilt with no room for them out of the first word's reach gives way to the next one. About one in 50 million does.
- That every patch which a word or a pull leaves is relit, which letters and which word relighting chooses, and which path typing takes first.
- The picture: the glimmer is drawn on the patches that were picked, neighbors still share their corners after a slide of over 150 patches, a pull of over 80 steps takes under four seconds and ends undistorted, a pin's head covers no letter, a tap finds the patch that's drawn there, and the controls stay off the quilt in windows of many shapes.
- That only a tap sews, and never a drag. It's tried on generated presses, by mouse and by finger.
- When the advice says that a word has been sewn already, and that running out of time on one loses the turn.
- That a window of 320 by 568 shows all of the advice without scrolling, and that the quilt doesn't shift as it changes. It's tried through generated play, with and without a touch screen.
- When the controls for a word's paths and for a pull show, and that they shift nothing.
- How well the computer plays otherwise, the clock, pausing, the pointer and the keys, and the figures that the page shows.

### Checked as it runs

- The computer is only asked for a move on its own turn, while the game is on.
- Every letter that's drawn is a capital from A to Z.
- Any index or sum that the compiler couldn't prove safe.

The tests run the code for sound, but nobody has listened to it.

## How it's made

The quilt is the hyperbolic plane, tiled by squares and drawn in the Poincaré disk. A patch is named by a way to it from the origin, and its first letter follows from that name and a seed, so only relit patches are stored.

A game is kept as its seed and its turns, and is brought back by playing them again. It also says how many of those turns came before there were pulls, and how many before words were used up. It has a random number, by which every tab knows it from other games. After a change to the vocabulary, relighting or the computer, games that were kept before it may not come back as they were, or at all. A browser that's killed outright may lose its last minute of saves.

| In site/src | What it has |
|-|-|
| rules/ | The tiling, the words, relighting, the game, its transcript and the computer, with nearly all the proved claims. The longer proofs are in the files named _laws |
| geometry/ | The disk, and the camera that places patches in it |
| state/ | The game in progress, its clock and its controls, and what the browser keeps |
| views/ | The drawings, each with its style sheet |

It uses Stet's look, icons, dialog and tooltips. It leaves out three parts that might seem to fit:

- extra/zoomable pans and scales a flat picture, and this one has to be redrawn as it slides.
- widgets/shortcuts is for a list of commands, and here the keys spell a word.
- widgets/toasts would put a refusal in a corner, and leave it there after the next letter. It's shown under the word instead.
