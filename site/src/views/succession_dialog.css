.rows { max-height: 55dvh; overflow-y: auto }
