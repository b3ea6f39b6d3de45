#include <stdio.h>

int main(void) {
    int guests;
    double meal, rate;
    printf("Size of party: ");
    scanf("%d", &guests);
    printf("Price of the meal: ");
    while (scanf("%lf", &meal) != 1) printf("Invalid. Try again: ");
    printf("Gratuity (%%): ");
    if (scanf("%lf", &rate) != 1) return 1;
    printf("Gratuity..... %.2f\n", meal * rate / 100);
    printf("Per head..... %.2f\n", meal * (1 + rate / 100) / guests);
}
