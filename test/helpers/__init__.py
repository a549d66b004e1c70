"""What the scripts in test/ share. Stet only runs those directly in test/, so nothing here is a test."""
