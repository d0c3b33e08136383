# Notes

## Rules that must always hold
1. Every shortened rest is remembered as a debt of exactly the missing time.
2. A debt is repaid only by one unbroken block of later time off, as long as the debt.
3. No minute of rest both meets an ordinary requirement and repays a debt, or repays two debts.
4. A driver is never suggested for a shift that would break a limit.
5. A driver is never suggested for a shift that would remove the only planned repayment of a debt.
6. An overdue debt stays visible until it's settled, and a plan settles nothing.
7. A day that nobody has loaded never counts as rest.
