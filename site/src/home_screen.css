.shelf { display: grid; grid-template-columns: repeat(auto-fill, minmax(12rem, 1fr)); gap: 1.5rem }

/* A cloth-bound book, with a crease beside its spine. */
.cover {
  display: flex;
  flex-direction: column;
  align-items: center;
  gap: 0.6rem;
  min-height: 17rem;
  padding: 3rem 1.25rem 1.25rem 1.9rem;
  border-radius: 3px 10px 10px 3px;
  background: linear-gradient(90deg, #0003 0 0.6rem, #fff2 0.65rem, #0000 0.9rem), #5a2f4c;
  box-shadow: 0 6px 16px #0003;
  color: #fbf3e4;
  text-align: center;
  text-decoration: none;
  transition: translate 150ms;
}

.cover:nth-child(3n + 2) { background-color: #2c4a47 }
.cover:nth-child(3n) { background-color: #33405f }
.cover:hover { translate: 0 -3px }
.cover h2 { color: inherit; font-size: 1.6rem; font-weight: 500; line-height: 1.15 }
.cover p { font: italic 1.05rem var(--font-book); overflow-wrap: anywhere }
.cover small { margin-top: auto; color: inherit }
