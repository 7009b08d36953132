#gardener { width: 100%; outline: none; scroll-margin-bottom: .5rem }
#ask { width: 100%; margin-top: .5rem }
#ask strong { color: var(--wrong) }

.answers { display: grid; gap: .2rem; line-height: 1.3 }

.answers:has(.answer) {
  margin-top: .4rem;
  padding: .5rem .7rem;
  border-inline-start: 4px solid var(--advice);
  border-radius: 4px 12px 12px 4px;
  background: #fbe9f5;
}

.answers > :last-child { font-weight: 700 }
.step { display: grid; grid-template-columns: 1fr auto; align-items: center; gap: .5rem }
