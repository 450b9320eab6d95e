.bar { gap: 4px 14px; margin-left: auto; }
