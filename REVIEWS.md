# Reviews

## 2027-01-09, of 30c8ce7
Wren is the writer and Cora is the client. Each bug was seen in Chromium, against the built server.

### Bugs, worst first
**1. "don't" is taken for the name Don, so he's sent passages that aren't about him.**
- Input: the family has Don Almeida. Wren pastes `I don't know who the father was.` and saves it with the preview's tags. Cora presses "Agree and release the rest", and Don accepts his invitation.
- Right answer: no tag. NOTES.md tags a relative whose first name is there "as a word of its own", and SPEC.md shows a relative just the passages that mention them.
- What it did: the preview tagged Don, with either kind of apostrophe. He was invited and read the passage, and it stayed out of the book to wait for him. The tag does show in the preview and the margin, but every paragraph with "don't" gets one.

**2. A first name is missed after many ordinary titles, so a passage is printed without that relative being asked.**
- Input: the family has Great-aunt Edith, Grandmother Ruth and Rev. John Hale. Wren pastes the four lines `Edith drank.`, `Ruth lied.`, `John left.` and `It was a great day.`, and saves them with the preview's tags. Cora presses "Agree and release the rest".
- Right answer: the first three are tagged, as `Ines wept.` is for Aunt Ines, and the fourth isn't. NOTES.md promises that tag, and a warning for an untagged first name.
- What it did: the first three had no tag and no warning, and went straight into the book. `It was a great day.` was tagged with Edith and released to her. In the preview, Tía Carmen and J. Robert Hale were missed too.

**3. If a paste has the same paragraph twice, editing the first gives the second the wrong relative.**
- Input: Wren pastes the four lines `Rosa came.`, `It was a lie.`, `Tom came.` and `It was a lie.`. She tags piece 2 with Rosa and piece 4 with Tom, changes line 2 to `It was a big lie.`, and saves.
- Right answer: piece 4 is still Tom's. NOTES.md says that her tags "last until that piece's words are changed", and she didn't touch it.
- What it did: piece 4 lost Tom and gained Rosa with no notice, and was saved that way. So it would be shown to Rosa, and printed without asking Tom.

**4. An unsaved paste comes back at the wrong place.**
- Input: in a chapter of four passages, Wren presses "Paste text after 2.1", enters `Between.` and goes Back. She follows "Go back to the text that you pasted and haven't saved", and presses "Add 1 passage".
- Right answer: it's 2.2, the place that she chose. NOTES.md keeps an unsaved paste, and a reload does keep its place.
- What it did: the text came back, but Place had changed to "At the end" with no notice, and it was saved as 2.5. A paste of hundreds could then only be moved a passage at a time.

### For the owner to decide
Each of these was seen. The documents allow them or don't say, but they could hurt someone.
1. **A name that's also a word is tagged.** Pasting `I will never tell.` tags Will Almeida, and the press releases it to him. A name in text with no spaces is missed, as 李明 is in `李明哭了。`.
2. **The press passes over "Rosa is named here but not tagged".** Nothing beside the button mentions that warning, and the passage is printed at once.
3. **The press undoes a take-back after any rewording.** Cora agreed to a passage and took it back from Tom. Wren changed its full stop to "!", and the next press gave it to Tom again.
4. **An objection can vanish.** Rosa asked for a change, and Wren deleted the passage and typed it again untagged. One press printed it. The objection also goes if Wren untags Rosa and Cora then removes her. Rosa isn't told.
5. **An unsent request doesn't hold back the halves of its passage.** Cora typed "Cut this." and closed the tab, and Wren split the passage. Her next press printed both halves. Her draft was only listed below the button.
6. **The press can agree to what Cora hasn't read.** Moving a passage from the chapter's end to its start, while she has it open, doesn't stop the press.
7. **The client can answer as a relative with no trace of a move.** Cora changed Ann's address to one of her own before the first release, joined there and agreed. The passage was printed. The Family page has only the new address, since Ann was never invited at the old one.
8. **Unsaved writing is erased when a session runs out,** about 30 days after signing in, even with daily use. Wren typed a passage on the last day and closed the tab. After she signed in again it was gone, and the page said only that a change may not have been saved.
9. **A release within an hour of the last mail is never mailed.** Tom answered all that he had, and 50 minutes after his mail Cora released more. Three days later he had heard nothing. That's likelier now that a chapter takes one press.
10. **Nobody is told of an invitation that the mail relay refuses.** After "550 no such user", the relative counts as invited and just emailed, and can't be reminded for a day.
11. **The book makes a paragraph of every line,** so pasted text with hard line breaks prints as a run of short, indented paragraphs.

### Tried, with nothing found
- The press from a stranger, the writer and a visitor, with each passage sent twice, and six times at once. Killing the server just after it. An unsent request in another tab, and moving between chapters.
- A paste of 500 passages of about 400 characters, with 20 relatives, in Chromium. Saving it took 1.2 s, and previewing, editing, deleting, the press and a reply each took under 0.6 s.
- What a relative's open page receives while hidden passages are added, which is nothing. Back and a second tab after signing out.
- A relay that refuses or defers some addresses among good ones, and odd addresses, names and titles.
- Splitting around emoji, joining over an open editor, and two edits of one passage's tags. Printing in dark mode, and downloading with "/" in the title.
- About 300 random steps on the page as each of the writer, the client and a relative.
