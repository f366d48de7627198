// Has the browser ask before a reload, or before the tab is closed.
