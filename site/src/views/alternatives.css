.format { display: grid; padding-block: 0.15rem }
