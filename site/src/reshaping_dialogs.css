.wide { width: 40rem }
textarea, .joined { max-height: 35dvh; overflow-y: auto }
textarea { white-space: pre-wrap }
.half { display: block; white-space: normal }
