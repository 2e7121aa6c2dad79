/* Two long amounts, such as yen, go on two lines so that neither is cut off. */
.pair { white-space: normal; }
.pair span { white-space: nowrap; }
