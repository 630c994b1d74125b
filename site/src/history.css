.history { margin: 0; padding: 0; list-style: none }
li { position: relative; margin: 0 4px; padding: 0 1.25rem 1rem; border-inline-start: 2px solid var(--border) }
p { margin: 0 }
li:last-child { padding-bottom: 0 }

li::before {
  content: "";
  position: absolute;
  top: .35rem;
  inset-inline-start: -6px;
  width: 10px;
  height: 10px;
  border-radius: 50%;
  background: var(--primary);
}
