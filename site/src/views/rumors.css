.rumors { --initial-width: .88rem; display: grid; gap: .5rem }
.rumors :global([role=tablist]) { gap: .25rem; overflow: visible; border: 0; box-shadow: none }
.rumors :global([role=tabpanel]) { display: grid; gap: .8rem; margin: 0; padding: 0 }

.rumors :global([role=tab]) {
  display: grid;
  flex: 1;
  justify-content: center;
  justify-items: center;
  gap: .1rem;
  min-width: 0;
  height: auto;
  padding: .35rem 0 .2rem;
  border: 2px solid var(--rule);
  border-radius: 10px;
  box-shadow: none;
  color: var(--ink);
}

.rumors :global([role=tab][aria-selected=true]) { border-color: var(--night); background: white }

/* A contrast theme gives every tab a dark or bright border, so the selected one needs more. */
@media (forced-colors: active) {
  .rumors :global([role=tab][aria-selected=true]) { box-shadow: 0 0 0 3px Highlight }
}

.title { display: flex; align-items: center; gap: .2rem; font-size: .8rem; font-weight: 700 }
.right { color: var(--right) }
.wrong { color: var(--wrong) }

.evenings { display: flex; gap: 1px; font-size: .8rem; font-weight: 700 }
.evenings span { width: var(--initial-width); text-align: center }
