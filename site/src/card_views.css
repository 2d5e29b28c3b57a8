.code { font: 600 clamp(1.2rem, 6vw, 1.8rem) ui-monospace, monospace; text-align: center }
