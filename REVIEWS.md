# Reviews

## 2027-01-09, after "Limit how far a rating moves in one year"

I read the code and the claims, and drove the page from tests that aren't committed.

These held up:

- The limit, the leaning and the scale, checked against my own sums for every invented player under seven mixes of settings, with scales from 0–1 to 0–1,000. Raising one player's goals step by step never lowered his rating.
- An override through Save to a file, Start empty, Open a file, Start next season and a reload. A table pasted twice, and the ratings spreadsheet pasted back as last year.
- A saved project that's cut short, full storage, odd text in the limit's field, and names with quotes, accents, markup or formulas.
- 5,000 rows of 40 statistics, 130 players on 5,000 rows, and 18,000 ratings last year. The slowest took 40 seconds, from loading to the report.

Each case below starts from Start empty. **The four** is this table, pasted as "Top". By itself it gives Ada 78, Cy 71, Bo 65 and Di 58.

    Player,Club,Min,Goals
    Ada,Ash,2700,18
    Bo,Ash,900,3
    Cy,Elm,90,0
    Di,Elm,1800,2

### Bugs, worst first

**1. Goals from a row with unknown minutes are rated over the player's other minutes, with no warning.**

- Input: the four, and the line `Cy,Oak,n/a,4`. An empty Min cell does the same.
- Right: no rate can be taken from that row, so Cy stays at 71 and the designer is told. That's what happens if the cell says `unknown`. README.md says that an empty cell and "n/a" mean "not recorded" everywhere, not 0.
- Seen: Cy is rated on 4 goals in 90 minutes, and goes top with 78, ahead of Ada's 71. There's no note and no doubt. With her real 2,000 minutes filled in, she has 65.
- Likewise, if Ada's 2700 is emptied, her 18 goals are ignored and she falls to 71, with no note.

**2. A total that's labeled "Season Totals" is counted on top of a club row.**

- Input: the four, and `Bo,Season Totals,2700,18`. His other club is in a league that wasn't pasted.
- Right: the total is set aside, as SPEC.md asks. README.md takes a row for a total if its club says so. With `Season Total`, Bo has 900 minutes and 65, and is flagged as in doubt.
- Seen: Bo has 3,600 minutes and 71, and Cy falls to 65. Nobody is in doubt.

**3. Titles, footnotes and some footers are rated as players, and move everyone else.**

- Input: the four, and a last line of `Source: league office`, or of `Team Totals,,5490,23`.
- Right: the line is left out with a note, as `Team Total,,5490,23` is, and the four keep their ratings.
- Seen: it's listed and exported as a player rated 73, with no note. All four ratings change, to Ada 79, Cy 68, Bo 63 and Di 57.
- Likewise, if a second table with the same columns is pasted below under the title `Low League`, there's a player called "Low League".

**4. A player loses last year's rating, and escapes the limit, when a namesake who was told apart by ID leaves or arrives.**

- Input: paste the first table, which gives Danilo (7) 78. Set the limit to 5, Start next season, and paste the second.

      Player,ID,Club,Min,Goals
      Danilo,7,Ash,2700,18
      Danilo,8,Elm,900,3
      Cy,9,Elm,90,0
      Di,10,Elm,1800,2

      Player,ID,Club,Min,Goals
      Danilo,7,Ash,2700,0
      Cy,9,Elm,90,0
      Di,10,Elm,1800,2

- Right: Danilo is held at 73. He has the same name and ID, and the page itself recorded that ID beside his 78.
- Seen: he's "new" at 59, a fall of 19, and both Danilos count as Gone. Nothing says that anyone moves further than the limit, and leaning ignores his 78 too.
- With the tables in the other order, he rises from 59 to 78 as "new", where he should be held at 64.

**5. Last year's dialog overwrites a season that another tab has just recorded.**

- Input: case 1 of TICKET.md, with the limit at 5. Open Tables, Edit last year's ratings. In a second tab, Start next season. In the first, click Save, with or without a correction.
- Right: the ratings that were just recorded are kept, or the designer is told that they'll be replaced. A table that another tab has changed is never overwritten.
- Seen: last year goes back from Cy 83, Ada 75, Bo 65 and Di 58 to the list of the year before, with no warning. The tables have been cleared, so that was the only record of the season. Only Undo in the first tab can bring it back, and a reload ends that.

**6. Two ditto marks swallow the players between them, with no note.**

- Input: the four with tabs for commas, and a bare `"` for Bo's club and for Di's.
- Right: four players, or a message about a stray quotation mark, which is what one unclosed mark gets.
- Seen: the preview says "2 rows", and Cy and Di are missing. Bo has Di's 1,800 minutes and 2 goals, at a club called "900 3 Cy Elm 90 0 Di".

### For the owner to decide

I tried each of these. README.md names the first six. I've left out those under its "Limits", which are decided.

1. **Should a limit move last year's ratings onto this year's scale while leaning is off?** Rate the four on 1–20, set a limit of 5, Start next season, paste them again and go to 1–99. They get 21, 20, 18 and 17, and there's no warning about the scale, since last year's ratings all fit inside the new one. Going down from 1–99 to 1–20 holds 200 invented players at 20, but that does warn.
2. **Should one matching rating keep last year's old scale?** With leaning on, and Ada 15, Bo 10 and Cy 20 on 1–20, paste Ada 70, Bo 60 and Cy 20 over the list. All three count as 99 last year. Only the dialog hints at it.
3. **Should a rating last year with no Born go to any namesake?** With "Ada, 40" last year and a limit of 5, a new Ada born in 2009 is held at 45 in place of 74. The limit makes this matter more than it did.
4. **Should an override follow a name and year to another ID?** One that's set on Ada, 1999, ID 7 goes to Ada, 1999, ID 8 if she takes her place. Nothing is said.
5. **Should a club row that's set aside for being the sum of the others be a doubt?** Ada with 900 minutes at Ash, and 450 each at Elm and Oak, loses her Ash row and its 9 goals. Only the list of transfers shows it.
6. **Are the preview's hints enough for figures that can be read two ways?** "1.234" beside "980" ranks the lower player first, and a dash that meant "unknown" takes Ada from 78 to 58.
7. **Should a column of numbers be taken for positions or leagues?** If `Pos` is the place in a scorers' chart, everyone is alone at his position and gets 68. If `Comp` is completed passes, each figure becomes a league, and the statistic is in neither of the preview's lists.
