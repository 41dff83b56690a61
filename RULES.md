# How the board election is counted

You rank the candidates in the order that you want them, as many or as few as you like. You have one
vote. It goes to your first choice, and moves down your list when that candidate can't win, or
doesn't need all of it. This is called the single transferable vote.

## Reading a ballot
Each ballot is read from its first rank down, one rank at a time.

1. Cross out any name that isn't a candidate's, and any candidate whom the ballot has named already.
2. If no name is left at this rank, or it was left empty, go on to the next rank.
3. If one name is left, that's the ballot's next choice.
4. If two or more are left, nobody can tell which you preferred. Stop reading. The choices above
   this rank still count.

A ballot with no marks is **blank**. One with marks but no choice is **spoiled**. All the others are
**counted**. The record says how many there were of each, and how many had each kind of mismark.
