button.small { padding-inline: 8px; }
