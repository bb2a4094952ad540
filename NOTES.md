# Notes

## Open questions
- **Does a release cover later rewordings?** We say no. A reworded passage goes back to the client, so that no relative reads words that the client hasn't chosen to show them.
- **Can the writer get round an objection by removing a tag?** The brief would allow it. Here any change of tags needs the client's agreement again, and the client is shown the untagged person's objection. The client can then still print it.
- **Is a passage still printable once the client takes its release back?** We say no, since its relatives can no longer read it or change their minds.
- **What about a relative who has died, or never answers?** Nobody can answer for them. Their passages stay out until the tag is removed.
- **Do titles need agreement?** We say no. The writer chooses the memoir's and the chapters', and they're printed as they are.
- **Who vouches for an address?** Whoever can read its mail is taken to be that person. The client sees every address, and should check them before releasing anything.

## Rules that always hold
Each memoir has one writer, one client and any number of relatives. One account can have a different part in each memoir, but only one part in any of them.

| | Sees | Does |
|-|-|-|
| The writer | Everything in the memoir | Writes, tags, arranges and deletes passages and chapters. Adds relatives and reminds people |
| The client | Everything in the memoir | Agrees or asks for a change. Releases passages and takes them back. Adds relatives and reminds them |
| A relative | The memoir's title, the writer's and the client's names, the released passages that they're tagged in, and their own replies | Agrees or asks for a change |
| Anyone else, even the site's admin | Nothing | Can start a memoir of their own, as its writer |

1. A passage is printed only when the client and everyone tagged in it have agreed to its current wording.
2. A relative sees only the released passages that they're tagged in.
3. A relative never learns what anyone else has replied.
4. Rewording one passage leaves agreement on the others untouched.
5. Nobody replies for someone else, or to words that they haven't been shown.
6. Only the client releases a passage, and one that's reworded or retagged goes back to the client.
7. Only the writer changes the manuscript.
8. Nobody gets into someone else's memoir without an invitation to their own address.

## Other rules
