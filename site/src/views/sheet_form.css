textarea { height: 14em; field-sizing: fixed; font: 12px / 1.5 ui-monospace, monospace; white-space: pre; }
