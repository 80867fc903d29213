.course { fill: none; stroke: #fff; stroke-width: 3.5; stroke-linecap: round }
.course path { stroke: var(--rope); stroke-dasharray: 0 9 }
.course.barred, .course.barred path { stroke: #e5383b }

.tag {
  position: absolute;
  transform: translateY(calc(-100% - 1.6rem));
  padding: 0.3rem 0.65rem;
  border-radius: 8px;
  background: #fffdf2f0;
  box-shadow: 0 2px 10px #2a142050;
  color: #3a2a2e;
  font-size: 0.85rem;
  line-height: 1.25;
  white-space: nowrap;
  pointer-events: none;
}

.tag.below { transform: translateY(1.6rem) }
.tag p { margin: 0 }
.tag small { display: block; color: #6f5d5a; font-size: 0.72rem }
.harm { color: #b3202c; font-weight: 600 }

/* A large picture has room for the tag above any thread, where it doesn't hide what will fall. */
@media (min-width: 64rem) and (min-height: 42rem) {
  .tag.below { transform: translateY(calc(-100% - 1.6rem)) }
}
