.page { max-width: 1440px; margin: 0 auto; padding: 0 20px 20px; background: none }

header { display: flex; flex-wrap: wrap; align-items: center; gap: 6px 28px; padding: 10px 0 }

h1 { font-size: 1.5rem; color: var(--gold) }
h1 em { font-size: 1.15rem; color: var(--foreground) }

.alert { flex-direction: column; gap: 6px }
.unsaved { position: sticky; top: 0; z-index: 1; margin-bottom: 12px }

footer { display: flex; flex-wrap: wrap; align-items: center; justify-content: space-between; gap: 12px; margin-top: 16px }

@media (max-width: 760px) {
  .page { padding: 0 10px calc(var(--bars) + 24px) }
  header { gap: 0 20px }
}
