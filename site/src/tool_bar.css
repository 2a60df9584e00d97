.under-floor { justify-items: center; }
p { min-height: 1.6rem; margin: 0.3rem 0 0; text-align: center; }

@media (max-width: 560px) {
  .segmented button { padding-inline: 0.5rem; font-size: 0.8rem; }
}
