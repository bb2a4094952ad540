.wide { width: 40rem }
textarea, .joined { max-height: 35dvh; overflow-y: auto }
textarea { white-space: pre-wrap }

/* Its words have their direction marked, since they may not begin with their paragraph's. */
.half { display: block; white-space: normal; unicode-bidi: isolate }
