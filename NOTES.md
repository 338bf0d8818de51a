# Notes

## Rules that always hold

### Getting in
1. A class never has more dancers in it than its size.
2. Nobody is let in if that leaves the class over its imbalance limit, unless each newcomer narrows the gap.
3. Among dancers who chose the same part, nobody is in while an earlier sign-up waits. A list keeps its order, and a newcomer goes to its end.
4. A dancer who is in stays in, until they withdraw, the teacher removes them or their account is disabled. Nobody goes back on the waiting list.
5. A lead leads and a follow follows. Only a dancer who chose either can have their part changed.
6. Nobody waits if there's a way to let them in, alone or with others who are waiting.
7. The flexible dancers' parts make the class as even as it can be.
8. Nobody is signed up twice for one class.
9. Once a class has started or been canceled, nothing about it changes.

### Who may see and do what
10. A **visitor** can join and sign in, and sees no classes.
11. A **dancer** sees every class and its numbers. Only they can sign themselves up or change what they chose.
12. The names on a class's list are seen only by the dancers on that list, its teacher and admins.
13. A person's updates are seen by nobody else.
14. A **teacher** can also post classes. Only its teacher or an admin can edit or cancel a class, or remove a dancer from it.
15. Only teachers and admins see email addresses, invite dancers and withdraw those invitations. Only an **admin** gives out roles, and disables or enables an account.

### Leaving, and being told
16. Once an account is disabled, it's on no open class's list, and nobody else has lost a place or a turn by it.
17. Nobody becomes a teacher or an admin by accepting an invitation whose admin has since been disabled or demoted.
18. Nobody's place changes by someone else's action without an update for them.

## Other rules that you'd notice
- A withdrawal, a removal or a lower limit can leave a class over its imbalance limit. Everyone keeps their place, the class is marked as out of balance, and it admits only dancers who narrow the gap.
- Leads, follows and flexible dancers each have a line, so a flexible dancer can get in, to follow, while an earlier lead waits.
- When a place opens, it goes to the earliest sign-up who fits, whichever part they chose. If nobody fits alone, the earliest two who fit together get in.
- A flexible dancer's part changes whenever that makes the class more even, and not only when the limit forces it. As few flexible dancers change part as possible, and the latest to sign up changes first.
- A waiting dancer who changes what they chose goes to the back of the new line.
- A dancer who is in keeps their place when they change to either, or from either to the part that they're dancing. That's refused if an earlier sign-up for that part is waiting. For any other change they have to withdraw.
- A button says what it would lead to as the list stood when it was drawn. A change of choice is refused if the screen was wrong about whether they're in or would be, or about their place in either line. A sign-up from an out-of-date button goes ahead, and may wait.
- A class has 2 to 100 places, and up to 50 dancers can wait in each of its three lines. The button for a line that's full says so, and can't be pressed.
- A class that allows no imbalance needs an even size, since its last place could never be filled.
- A class can't be made smaller than the number who are in, or be moved into the past.
- A teacher is whoever an admin makes one. She doesn't sign up for her own class.
- A teacher can take a dancer off her class, one at a time. The dancer is told, and can sign up again at the back of the line.
- Dancers see each other's names only within a class that they've signed up for. Anyone can sign up, look and withdraw.
- A class's time is shown in its own time zone, which is named if it isn't the reader's. A time that the clocks skip is refused, and one that they repeat means the first.
- A dancer gets an update when someone else's action lets them in, changes their part or removes them, and when the class is moved or canceled. All but a change of part are emailed too. Their latest 50 are kept, read or not, even if one action gives them more.
- A change of part replaces that dancer's earlier changes of part for the same class, read or not, and counts as new. It replaces no other kind of update, and stays new if the one that it replaced is then marked as read.
- When someone else moves or cancels a class, its teacher gets an update and an email, on the same terms as its dancers. That goes for one who has been demoted too.
- An email that can't be sent is tried for three days. It's dropped if it's no longer true, and "You're in" is dropped too once the class has started.
- Disabling an account works as a removal does, in all of its open classes at once. The disabled dancer gets the updates, but no email. Enabling the account gives no place back. One that an earlier release disabled may still be listed.
- Disabling or demoting a teacher leaves her own classes as they are, and only an admin can then manage them.
- An unaccepted invitation to be a teacher or an admin belongs to the admin who last sent it or changed its role. When that admin is disabled or demoted, it ends for good, as if it had been withdrawn. Invitations to be a dancer, those that an earlier release sent, and accepted accounts stay.
- A class stays under "Coming up" for three hours after it starts. After that, each person's latest 50 are under "Your past classes".
