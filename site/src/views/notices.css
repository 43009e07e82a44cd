.notices { max-width: 78rem; margin-inline: auto; padding-inline: 1.25rem; outline: none; }
.alert { display: flex; align-items: center; margin-top: 0.75rem; padding-block: 0.4rem; }
p { flex: 1; }

@media (max-width: 60rem) { .notices { padding-inline: 0.5rem; } }
