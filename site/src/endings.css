h3, p { margin: 0 }

.ending {
  display: grid;
  justify-items: center;
  gap: 0.6rem;
  padding: 1.5rem 1.25rem;
  border-radius: 14px;
  outline: 2px dashed var(--primary);
  outline-offset: -8px;
  background: var(--card);
  text-align: center;
  scroll-margin-block: 3px;
}

.ending h3 { font: 700 1.35rem/1.2 var(--font-heading) }

.prize { font-size: 2.4rem }

@media (prefers-reduced-motion: no-preference) {
  .prize { animation: arrive 0.6s cubic-bezier(0.3, 1.8, 0.6, 1) }
}

@keyframes arrive {
  from { scale: 0.2; opacity: 0 }
}
