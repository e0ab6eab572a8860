<svg xmlns="http://www.w3.org/2000/svg" viewBox="-50 -50 100 100"><path fill="#ffd226" d="M-42-6Q-30 6-12 0Q38-12 36 18Q34 40-2 40Q-42 40-42-6Z"/><path fill="#ff7519" d="M28-20Q38-17 45-20Q47-6 27-7Z"/><circle fill="#ffd226" cx="13" cy="-17" r="20"/><circle cx="20" cy="-22" r="4"/></svg>
