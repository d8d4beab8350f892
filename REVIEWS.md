# Reviews

## 2027-01-08, at 3f4c9fb

### What I tried

The built page, in Chromium 156, by keys, mouse and touch:

- 22 games of random input against every rival, with about 240 reloads. No word was sewn twice or taken back, and nothing panicked.
- 400 games that were kept by the code from before pulls and from before used words, 97 of them with a repeat. All came back, and again after Resume and a reload.
- Used words by typing, tapping and dragging; a pull of about 90 steps in four sizes of window; double clicks; blocked and full storage; two tabs; a crashed tab; and Back.

In the rules alone, 3,000 games between computers always had a word to play. 300 of them were played back after every turn, and offered the same moves.

### Bugs

**1. Back takes back words, and Resume then overwrites the real game.** It needs only one tab.

- Input: on `?quilt=7`, against a friend, sew BEE. In the same tab, open the address with no quilt, press Resume, and sew ROW and BEER. Press the browser's Back, and then Resume, and reload.
- Right: the game has BEE, ROW and BEER, at 9 and 5. README.md says that opening the page later brings the game back as it was, and that a sewn word is used up until the game ends.
- Seen: after Back it's paused with only BEE, at 7 and 4, and nothing says that it's out of date. After Resume, the kept game has only BEE too. ROW and BEER are lost for good, and ROW can be sewn again.
- The same old game shows if you leave for another page, open `?quilt=7` again, play on and go Back twice. A finished game reopens too: sew TAKEN, open the address with no quilt, win by TELL and GUM, and Back shows it paused on turn 2.

**2. A finished game can come back again and again.** This is rare, and loses nothing.

- Input: on turn 24, let the clock run down with nothing traced, and crash the tab in its last half second, so that the kept game has `"ms_left":0`. (I used `?quilt=7`, 23 lost turns and DevTools' `Page.crash`.) Open the page, press Resume, wait for the result, and reload.
- Right: the first screen. README.md says that a game is forgotten once its last turn is lost.
- Seen: "A draw", and then after each reload the game is back, paused on its last turn. Closing or leaving the tab at that moment didn't do this.

### For the owner to decide

- **Should an old tab be able to overwrite the same game's later turns?** Sew BEE and pause. In a second tab, resume, sew ROW and BEER, and close it. Escape in the first tab resumes, and the two words are lost with no warning. README.md allows it, since the game that was played in last is kept.
- **Should a phone show all the used words?** At 390x760, 320x568 and 667x375, each shop shows only its latest word, so a player can't see which others are used up.
- **Should relighting avoid used words?** On 27 of about 55,600 turns between computers, the only word that ended on the mover's sign was a used one. Avoiding that would change today's letters.
- **Should the master pull when that hands over a win?** On `?quilt=2753`, sew HOG and SEA. It pulls, and ALONE wins at once. That follows the rule for pulls. Between computers, 42 of 2,511 pulls left the rival a winning word.
- **Should a tap be refused on a patch that could start another word?** On `?quilt=85`, after STAR and SHARE, tap S, T, A and R. The R is beside the needle and begins RAT, but is refused with "STAR has been sewn already." README.md gives this rule.
- **Does 320x568 matter?** While a pull is aimed, the advice's second line is below the window, and the page is 26 px too tall.

## 2027-01-08, second review, at 9790485

The code hasn't changed since the review above, so its bugs and questions are still open.

### What I tried

The released page, in Chromium 156, with the sound on:

- Drags that are lifted and taken up again, end off the quilt, or run through a pause or a hidden tab. Tab, Space and a held Enter, and each way out of the pause dialog.
- 12 games against the three computers, each played twice: once calmly, and once with stray keys, pauses, hidden tabs and reloads, half of them with reduced motion. Each pair had the same words and result.
- Two whole games that ended over 120 steps out, one with reduced motion. A pull from about 100 steps took under four seconds, even with the processor slowed six times.
- Two windows side by side with both clocks running, played in by turns 120 times. The last one played in was always the one kept.
- 17 odd addresses, a new game after damaged storage, storage that's full and then freed, ten sizes of window, large text and forced colors.

The 80 tests that can run as JavaScript pass there too (`stet test --js`). I didn't try another browser or a real phone, or listen to the sound.

### Bugs

**1. Dragging on from the end of a whole word sews that word.** The turn is spent on a word that the player didn't mean, and it can cost a win. The quilt only leans toward a long word once the finger lifts, so lifting and going on is the natural way to drag one.

- Input: on `?quilt=234`, against a friend, sew NOD. As the Tea House, drag C, O and N toward its sign, so that the cards show 8 → 9 and 4 → 1, and lift. Put the finger back on that N and drag to the glimmering E.
- Right: CONE is traced, with "That lands on your sign. Sew it!" That's what happens if you lift after CO and drag on from the O. README.md says that a drag traces, and that it's tapping the last letter again that sews.
- Seen: CON is sewn as the finger comes down, and the drag is ignored. It's the Noodle Bar's turn, at 9 and 1. A mouse does the same.

**2. A crash just after a refused Enter gives the whole turn's time back.** This is rare, since the tab has to crash within about a tenth of a second.

- Input: on `?quilt=7`, against a friend, with 12 s a turn, type BE and wait until the clock shows 3. Press Enter and crash the tab at once, as by DevTools' `Page.crash`. Open the page again, and press Resume.
- Right: 3 or 2 seconds. README.md says that a game that comes back gains no time.
- Seen: 12 seconds. The kept game has `"ms_left":12000` for a moment after that Enter. The same crash without Enter comes back with 3. Reloading, leaving or closing the tab after Enter added no time.

### For the owner to decide

- **Should a tablet show all the used words?** The question above about phones goes for 768x1024 and an 800x799 window too. Each shop shows only its latest word there.
