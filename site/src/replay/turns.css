h3 {
  margin: 0 0 0.3rem 0.4rem;
  color: var(--faded);
  font-size: 0.7rem;
  font-weight: 400;
  letter-spacing: 0.08em;
  text-transform: uppercase;
}

ol { margin: 0; padding: 0; list-style: none }

li {
  display: flex;
  align-items: center;
  justify-content: space-between;
  gap: 0.2rem;
  margin: 0;
  padding: 0.35rem 0.4rem;
  border-top: 1px solid var(--edge);
  font-size: 0.875rem;
  line-height: 1.25;

  small { display: block; color: var(--faded); font-size: 0.75rem }
  &[aria-current] { background: rgb(255 246 223 / 0.16) }
}

.tape {
  padding: 0.15rem 0.35rem;
  background: #f3dc92;
  color: #3d2e05;
  font-size: 0.72rem;
  font-weight: 700;
  white-space: nowrap;
  rotate: -4deg;
}
