button.danger { color: var(--destructive); }
