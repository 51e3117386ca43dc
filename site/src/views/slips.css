.lead { font: 1.12rem/1.4 var(--font-serif); text-align: center }

ul {
  display: flex;
  flex-wrap: wrap;
  justify-content: center;
  align-items: start;
  gap: 1.1rem;
  margin: 0.5rem 0 0;
  padding: 0;
  list-style: none;
}

li {
  width: 17rem;
  margin: 0;
  padding: 0.9rem 1rem 0.5rem;
  background: var(--airmail);
  box-shadow: var(--lift);
  rotate: -1deg;
}

li:nth-child(3n) { rotate: 1.4deg }
li:nth-child(3n + 2) { rotate: 0.4deg }

.slip { font: italic 1.08rem/1.3 var(--font-serif); color: var(--her-ink) }
small { display: block; color: #59606b; text-align: right }
