.stars { line-height: 1; color: var(--muted-foreground); white-space: nowrap }
.earned { color: #eda817 }

/* A chosen tab or button picks its own colors, and its stars have to show against them. */
@media (forced-colors: active) {
  .stars, .earned { color: inherit }
}
