.older-tags { margin: 0; font-size: 0.875rem }
