.unread { max-width: 96rem; margin-inline: auto; padding-inline: 1.5rem; outline: none }
.unread .alert { display: flex; flex-wrap: wrap; gap: 0.5rem; align-items: center; margin-bottom: 1.25rem }
.unread p { flex: 1 1 20rem; margin: 0 }

@media (width < 40rem) {
  .unread { padding-inline: 0.75rem }
}
