.eye-row { display: inline-flex; flex: none; gap: 1px }

.initial {
  width: var(--initial-width, 1.2rem);
  border-radius: .6rem;
  text-align: center;
  font-size: .75rem;
  font-weight: 700;
  line-height: 1.45rem;
}
